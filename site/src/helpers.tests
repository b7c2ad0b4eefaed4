// Plays the page as a person would, and reads the panels back from the canvases' pixels.
import test_tabs { BrowserTab, TestColor, css, open_blank_tab, wait }
import ./rules/marks { Mark }
import ./space/camera { Camera, Lens, Pixel, Turn, first_turn }
import ./space/sphere { Sphere }

// The first puzzle, which is red dwarf number 1.
pub const givens = "........o...#..#....o.#...#.o#.#o.o...o.#."
pub const solution = "o##oo#oooooo##o##o##o####o##o#o#o#o#oooo##"
pub const ball = Sphere(2)

pub fn open_page(address: Str = "/") -> BrowserTab {
  tab = open_blank_tab()
  tab.resize(1280, 720)
  tab.set_frame_rate(10)
  tab.visit(address)
  settle()
  tab
}

// Waits for a panel to finish opening or closing.
pub fn settle() { wait(400ms) }

pub fn board(lens: Lens) -> Text { css("canvas.{lens.name}") }

pub fn camera_of(tab: BrowserTab, lens: Lens, turn: Turn = first_turn) -> Camera {
  box = tab.bounding_box(board(lens))
  Camera(lens, turn, box.width, box.height)
}

// A panel is looked for on the globe if it's well in front, and otherwise on the map.
pub fn lens_for(panel: Size, turn: Turn = first_turn) -> Lens {
  if turn.rotate(ball.panels[panel].center).z > 0.25 { :globe } else { :map }
}

pub fn point_at_panel(tab: BrowserTab, panel: Size, turn: Turn = first_turn) {
  lens = lens_for(panel, turn)
  pixel = camera_of(tab, lens, turn).on_screen(ball.panels[panel].center)
  tab.point_at(board(lens), pixel.x, pixel.y)
}

pub fn click_panel(tab: BrowserTab, panel: Size, times: Int = 1) {
  point_at_panel(tab, panel)
  for _ in 0..times {
    tab.pointer_down()
    tab.pointer_up()
  }
}

// What a panel looks like. Lines cross the panels, so this goes by the most of several spots.
pub fn painted_mark(tab: BrowserTab, panel: Size, turn: Turn = first_turn) -> Mark {
  lens = lens_for(panel, turn)
  seen = camera_of(tab, lens, turn)
  shape = ball.panels[panel]
  spots = shape.corners.map(corner => {
    pixel = seen.on_screen(shape.center.mix(corner, 0.4).normalize_or_zero())
    color = tab.color_at(board(lens), pixel.x, pixel.y)
    if color.r > 200 { Mark.open } else if color.b > 85 { :undecided } else { :solid }
  })

  Mark.all.max_by(mark => spots.count(spot => spot == mark)) else :undecided
}

pub fn painted_shell(tab: BrowserTab, turn: Turn = first_turn) -> Text {
  marks.spell(List.filled_by(ball.panels.size, panel => painted_mark(tab, panel, turn)))
}

pub fn status(tab: BrowserTab) -> Text { tab.texts(css(".advice p")).join(" ") }

// The color of the line between two panels.
pub fn edge_color(tab: BrowserTab, panel: Size, neighbor: Size) -> TestColor {
  lens = lens_for(panel)
  between = ball.panels[panel].center.mix(ball.panels[neighbor].center, 0.5).normalize_or_zero()
  pixel = camera_of(tab, lens).on_screen(between)
  tab.color_at(board(lens), pixel.x, pixel.y)
}

// Gives each undecided panel its right mark, apart from those that are left out.
pub fn solve(tab: BrowserTab, leave_out: [Size] = []) {
  for panel in 0..givens.size {
    if givens[panel] == '.' and not leave_out.has(panel) {
      click_panel(tab, panel, times: if solution[panel] == '#' { 1 } else { 2 })
    }
  }
}

// Opens the first puzzle as a player left it. With less motion, the planets stay where they start.
pub fn open_saved(marks: Str) -> BrowserTab {
  tab = open_page()
  tab.set_reduced_motion(true)
  tab.store(:local, "sun-shell", "\{\"shells\": \{\"dwarf-1\": \"{marks}\"}}")
  tab.reload()
  settle()
  tab
}
