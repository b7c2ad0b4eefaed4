// The larger stars, played on the page. The browser sets its own puzzle, so these tests also show
// that it gets the one that setter.tests pins.
import test_tabs { css }
import ../helpers { click_panel, open_page, painted_shell, settle, status }
import ../rules/marks { positions, spell }
import ../setter { Star, set_puzzle }

with test_tabs

test "a larger star is drawn as given, built by clicks on the globe and the map, and saved" {
  set_time_limit(10m)
  system = set_puzzle(each(Star.sun, Star.giant), 1)
  (puzzle, sphere, turn) = (system.puzzle, system.sphere, motion.turn_on_arrival(system))
  tab = open_page("/?star={system.star.name}&shell=1")
  expect painted_shell(tab, turn, sphere) == spell(puzzle.givens)

  undecided = positions(puzzle.givens, :undecided)
  clicks = puzzle.solution.map(mark => if mark == :solid { 1 } else { 2 })
  last = undecided[0]
  for panel in undecided[1..] { click_panel(tab, panel, clicks[panel], turn, sphere) }
  tab.hover(css("h1"))
  settle()
  expect painted_shell(tab, turn, sphere)
    == spell(marks.with_mark(puzzle.solution, last, :undecided))

  tab.reload()
  settle()
  expect status(tab) == "1 panel left to decide."
  click_panel(tab, last, clicks[last], turn, sphere)
  expect status(tab) == "Every planet has the daylight that it was promised."
  expect tab.count(css(".clue.kept")) == system.star.planets
}

test "a link to each star's last shell shows every planet's promise and band" {
  set_time_limit(5m)
  system = set_puzzle(each(Star.all), 999_999)
  tab = open_page("/?star={system.star.name}&shell=999999")
  for index, band in system.puzzle.plan.bands {
    expect tab.texts(css("#clue-{index} b")) == ["{band.clue.windows}", "{band.clue.longest_dark}"]
    tab.click(css("#clue-{index}"))
    expect tab.count(css(".wedge")) == band.panels.size
    in_order = band.panels.map(panel => "#panel-{panel}.mark-{system.puzzle.givens[panel].name}")
    expect tab.count(css(in_order.join(" + "))) == 1
  }
}
