// The larger stars, played on the page. The browser sets its own puzzle, so these tests also show
// that it gets the one that setter.tests pins.
import test_tabs { css }
import ../helpers {
  board, camera_of, click_panel, edge_color, is_azure, open_page, painted_mark, painted_shell,
  settle, status,
}
import ../rules/marks { positions, spell }
import ../setter { Star, set_puzzle }
import ../space/camera { front, spun }

with test_tabs

test "a larger star is drawn as given, built by clicks on the globe and the map, and saved" {
  set_time_limit(10m)
  system = set_puzzle(each(Star.sun, Star.giant), 1)
  (puzzle, sphere, turn) = (system.puzzle, system.sphere, motion.turn_on_arrival(system))
  tab = open_page("/?star={system.star.name}&shell=1")
  expect painted_shell(tab, turn, sphere) == spell(puzzle.givens)

  undecided = positions(puzzle.givens, :undecided)
  clicks = puzzle.solution.map(mark => if mark == :solid { 1 } else { 2 })
  last = undecided[0]
  for panel in undecided[1..] { click_panel(tab, panel, clicks[panel], turn, sphere) }
  tab.hover(css("h1"))
  settle()
  expect painted_shell(tab, turn, sphere)
    == spell(marks.with_mark(puzzle.solution, last, :undecided))

  tab.reload()
  settle()
  expect status(tab) == "1 panel left to decide."
  click_panel(tab, last, clicks[last], turn, sphere)
  expect status(tab) == "Every planet has the daylight that it was promised."
  expect tab.count(css(".clue.kept")) == system.star.planets
}

test "a link to each star's last shell shows every planet's promise and band" {
  set_time_limit(5m)
  system = set_puzzle(each(Star.all), 999_999)
  tab = open_page("/?star={system.star.name}&shell=999999")
  for index, band in system.puzzle.plan.bands {
    expect tab.texts(css("#clue-{index} b")) == ["{band.clue.windows}", "{band.clue.longest_dark}"]
    tab.click(css("#clue-{index}"))
    expect tab.count(css(".wedge")) == band.panels.size
    in_order = band.panels.map(panel => "#panel-{panel}.mark-{system.puzzle.givens[panel].name}")
    expect tab.count(css(in_order.join(" + "))) == 1
  }
}

test "a drag turns a larger star" {
  set_time_limit(5m)
  system = set_puzzle(each(Star.sun, Star.giant), 1)
  tab = open_page("/?star={system.star.name}&shell=1")
  tab.point_at(board(:globe), 200.0, 300.0)
  tab.pointer_down()
  tab.point_at(board(:globe), 450.0, 200.0)
  settle()
  tab.pointer_up()
  settle()
  turn = spun(motion.turn_on_arrival(system), camera_of(tab, :globe).spin_for(250.0, -100.0))
  for panel in 0..system.sphere.panels.size by 5 {
    expect painted_mark(tab, panel, turn, system.sphere) == system.puzzle.givens[panel]
  }
}

test "a larger star's chosen band is outlined just where it meets the other panels" {
  set_time_limit(5m)
  system = set_puzzle(each(Star.sun, Star.giant), 1)
  (sphere, band, turn) = (system.sphere, system.orbits[0].panels, motion.turn_on_arrival(system))
  tab = open_page("/?star={system.star.name}&shell=1")
  var outlined = 0
  for outside, panel in sphere.panels {
    if band.has(outside) or panel.center.dot(front(turn)) < 0.8 { continue }
    for neighbor in sphere.joins.neighbors[outside] {
      expect is_azure(edge_color(tab, outside, neighbor, turn, sphere)) == band.has(neighbor)
      outlined += Int(band.has(neighbor))
    }
  }

  expect outlined >= 6
}
