// The larger stars, played on the page. The browser sets its own puzzle, so these tests also show
// that it gets the one that setter.tests pins.
import test_tabs { BrowserTab, TestColor, css }
import ../helpers {
  ball, board, camera_of, click_panel, edge_color, is_azure, lens_for, open_page, painted_mark,
  painted_shell, settle, status,
}
import ../rules/game { Game }
import ../rules/hint { hint_for }
import ../rules/marks { positions, spell }
import ../setter { Star, set_puzzle }
import ../space/camera { Turn, facing, front, spun }
import ../space/point { on_shell, point }
import ../state/keys

with test_tabs

test "a larger star is drawn as given, built by clicks on the globe and the map, and saved" {
  set_time_limit(10m)
  system = set_puzzle(each(Star.sun, Star.giant), 1)
  (puzzle, sphere, turn) = (system.puzzle, system.sphere, motion.turn_on_arrival(system))
  tab = open_page("/?star={system.star.name}&shell=1")
  expect painted_shell(tab, turn, sphere) == spell(puzzle.givens)

  undecided = positions(puzzle.givens, :undecided)
  clicks = puzzle.solution.map(mark => if mark == :solid { 1 } else { 2 })
  last = undecided[0]
  for panel in undecided[1..] { click_panel(tab, panel, clicks[panel], turn, sphere) }
  tab.hover(css("h1"))
  settle()
  expect painted_shell(tab, turn, sphere)
    == spell(marks.with_mark(puzzle.solution, last, :undecided))

  tab.reload()
  settle()
  expect status(tab) == "1 panel left to decide."
  click_panel(tab, last, clicks[last], turn, sphere)
  expect status(tab) == "Every planet has the daylight that it was promised."
  expect tab.count(css(".clue.kept")) == system.star.planets
}

test "a link to each star's last shell shows every planet's promise and band" {
  set_time_limit(5m)
  system = set_puzzle(each(Star.all), 999_999)
  tab = open_page("/?star={system.star.name}&shell=999999")
  for index, band in system.puzzle.plan.bands {
    expect tab.texts(css("#clue-{index} b")) == ["{band.clue.windows}", "{band.clue.longest_dark}"]
    tab.click(css("#clue-{index}"))
    expect tab.count(css(".wedge")) == band.panels.size
    in_order = band.panels.map(panel => "#panel-{panel}.mark-{system.puzzle.givens[panel].name}")
    expect tab.count(css(in_order.join(" + "))) == 1
  }
}

test "a drag turns a larger star" {
  set_time_limit(5m)
  system = set_puzzle(each(Star.sun, Star.giant), 1)
  tab = open_page("/?star={system.star.name}&shell=1")
  tab.point_at(board(:globe), 200.0, 300.0)
  tab.pointer_down()
  tab.point_at(board(:globe), 450.0, 200.0)
  settle()
  tab.pointer_up()
  settle()
  turn = spun(motion.turn_on_arrival(system), camera_of(tab, :globe).spin_for(250.0, -100.0))
  for panel in 0..system.sphere.panels.size by 5 {
    expect painted_mark(tab, panel, turn, system.sphere) == system.puzzle.givens[panel]
  }
}

test "a larger star's chosen band is outlined just where it meets the other panels" {
  set_time_limit(5m)
  system = set_puzzle(each(Star.sun, Star.giant), 1)
  (sphere, band, turn) = (system.sphere, system.orbits[0].panels, motion.turn_on_arrival(system))
  tab = open_page("/?star={system.star.name}&shell=1")
  var outlined = 0
  for outside, panel in sphere.panels {
    if band.has(outside) or panel.center.dot(front(turn)) < 0.8 { continue }
    for neighbor in sphere.joins.neighbors[outside] {
      expect is_azure(edge_color(tab, outside, neighbor, turn, sphere)) == band.has(neighbor)
      outlined += Int(band.has(neighbor))
    }
  }

  expect outlined >= 6
}

// The colors at several places along the line between two panels, since a dashed line has gaps.
fn edge_colors(tab: BrowserTab, panel: Size, neighbor: Size, turn: Turn) -> List<TestColor> {
  (lens, corners) = (lens_for(panel, turn), ball.panels[panel].corners)
  edge = ball.joins.neighbors[panel].find(neighbor) else panic("the panels touch")
  (start, end) = (corners[(edge + corners.size - 1) % corners.size], corners[edge])
  camera = camera_of(tab, lens, turn)
  List.filled_by(5, step => {
    pixel = camera.on_screen(on_shell(start.mix(end, 0.3 + 0.09 * F64(step))))
    tab.color_at(board(lens), pixel.x, pixel.y)
  })
}

fn is_yellow(color: TestColor) -> Bool { color.r > 220 and color.g > 200 and color.b < 80 }
fn is_briar(color: TestColor) -> Bool { color.r > 220 and color.g < 150 and color.b > 150 }

// The neighbors that a line of this color parts the panel from. A track that only crosses a side
// shows at one place.
fn outlined_sides(
  tab: BrowserTab,
  panel: Size,
  turn: Turn,
  is_color: fn(TestColor) -> Bool,
) -> List<Size> {
  ball.joins.neighbors[panel].filter(
    other => edge_colors(tab, panel, other, turn).count(is_color) >= 2
  )
}

test "a hint that a window would cut the shell outlines what would be cut off, and no band" {
  set_time_limit(3m)
  tab = open_page("/?star=dwarf&shell=6")
  tab.set_reduced_motion(true)
  system = set_puzzle(:dwarf, 6)
  var game = Game(system.puzzle), turn = motion.turn_on_arrival(system)
  for shown in 1..=4 {
    hint = hint_for(game) else panic("it isn't solved")
    tab.press("h")
    settle()
    turn = facing(turn, ball.panels[hint.panel()].center)
    if shown == 4 { break }
    tab.press("h")
    game.mark(hint.panel(), copy system.puzzle.solution[hint.panel()])
  }

  expect status(tab) == "A window here would cut the shell in two, so it's solid."
  lens = each(Lens.globe, :map)
  if lens == :map {
    for _ in 0..8 { tab.press("right") }
    turn = spun(turn, point(0.0, 8.0 * keys.arrow_turn, 0.0))
    settle()
  }

  // Pentagon 2 would be cut off, and its side with the hinted panel has that one's white line.
  // Pentagon 4 is solid and beside the hinted panel too, and is on Briar's band.
  expect lens_for(2, turn) == lens and tab.texts(css(".dial .title")) == ["Briar"]
  expect outlined_sides(tab, 2, turn, is_yellow) == [12, 26, 15, 13]
  expect outlined_sides(tab, 4, turn, is_yellow).is_empty()
  expect outlined_sides(tab, 4, turn, is_briar).is_empty()

  tab.press("h")
  settle()
  expect outlined_sides(tab, 2, turn, is_yellow).is_empty()
  expect outlined_sides(tab, 4, turn, is_briar)
    == ball.joins.neighbors[4].filter(other => not system.orbits[1].panels.has(other))
}
