// Plays the page as a person would, and reads the panels back from the canvases' pixels.
import json
import test_tabs { BrowserTab, TabStorageArea, TestColor, css, open_blank_tab, role, wait }
import ./choice { Choice, dwarf }
import ./progress { Progress, older_save }
import ./rules/game { Game }
import ./rules/marks { Mark }
import ./setter { set_puzzle }
import ./space/camera { Camera, Lens, Turn, first_turn }
import ./space/sphere { Sphere }

// The first puzzle, which is red dwarf number 1.
pub const givens = "........o...#..#....o.#...#.o#.#o.o...o.#."
pub const solution = "o##oo#oooooo##o##o##o####o##o#o#o#o#oooo##"
pub const ball = Sphere(2)

// That puzzle, with Azure's Panel 1 open and its Panel 3 solid.
pub const link_a = "/?star=dwarf&shell=1&marks=ouuuuuuuouuusuusuuuuossuuusuosusououuuousu"

pub fn open_page(address: Str = "/", browser: Str = "tab") -> BrowserTab {
  tab = open_blank_tab(browser: browser)
  tab.resize(1280, 720)
  tab.set_frame_rate(10)
  tab.visit(address)
  settle()
  tab
}

// Waits for a panel to finish opening or closing.
pub fn settle() { wait(400ms) }

pub fn board(lens: Lens) -> Text { css("canvas.{lens.name}") }

pub fn camera_of(tab: BrowserTab, lens: Lens, turn: Turn = first_turn) -> Camera {
  box = tab.bounding_box(board(lens))
  Camera(lens, turn, box.width, box.height)
}

// A panel is looked for on the globe if it's well in front, and otherwise on the map.
pub fn lens_for(panel: Size, turn: Turn = first_turn, sphere: Sphere = ball) -> Lens {
  if turn.rotate(sphere.panels[panel].center).z > 0.25 { :globe } else { :map }
}

pub fn point_at_panel(
  tab: BrowserTab,
  panel: Size,
  turn: Turn = first_turn,
  sphere: Sphere = ball,
) {
  lens = lens_for(panel, turn, sphere)
  pixel = camera_of(tab, lens, turn).on_screen(sphere.panels[panel].center)
  tab.point_at(board(lens), pixel.x, pixel.y)
}

pub fn click_panel(
  tab: BrowserTab,
  panel: Size,
  times: Int = 1,
  turn: Turn = first_turn,
  sphere: Sphere = ball,
) {
  point_at_panel(tab, panel, turn, sphere)
  for _ in 0..times {
    tab.pointer_down()
    tab.pointer_up()
  }
}

pub fn press_at(tab: BrowserTab, target: Str, x: F64, y: F64, is_touch: Bool = false) {
  if is_touch {
    tab.finger_down(target, x, y)
    tab.finger_up()
  } else {
    tab.point_at(target, x, y)
    tab.pointer_down()
    tab.pointer_up()
  }
}

// Presses the middle of a target, and then the same place on the screen again, whatever is there.
pub fn press_twice(tab: BrowserTab, target: Str, gap: Duration, is_touch: Bool = false) {
  box = tab.bounding_box(target)
  (x, y) = (box.width / 2.0, box.height / 2.0)
  press_at(tab, target, x, y, is_touch: is_touch)
  wait(gap)
  page = tab.bounding_box(css("html"))
  press_at(tab, css("html"), box.x + x - page.x, box.y + y - page.y, is_touch: is_touch)
}

// Each hint takes two presses of H: one shows it, and the next follows it.
pub fn follow_hints(tab: BrowserTab, count: Int) {
  for _ in 0..2 * count { tab.press("h") }
}

// Gives none for a color that no panel has, such as a track's or its shadow's.
fn mark_of(color: TestColor) -> Mark? {
  is_giant_blue = color.r > 115 and color.g > 185 and color.b > 245
  if color.r > 200 or is_giant_blue { return :open }
  if max(color.r, max(color.g, color.b)) <= 85 { return :solid }

  // A shadow on a blue giant's light is as dim as glass, but greener.
  is_dim_blue = color.r < 130 and max(color.r, color.g) < color.b < 190
  if is_dim_blue and (color.g - color.r) * 5 < (color.b - color.r) * 2 { :undecided } else { none }
}

// What a panel looks like. Lines cross the panels, so this goes by the most of several spots.
pub fn painted_mark(
  tab: BrowserTab,
  panel: Size,
  turn: Turn = first_turn,
  sphere: Sphere = ball,
) -> Mark {
  lens = lens_for(panel, turn, sphere)
  seen = camera_of(tab, lens, turn)
  shape = sphere.panels[panel]
  spots = shape.corners.filter_map(corner => {
    pixel = seen.on_screen(shape.center.mix(corner, 0.4).normalize_or_zero())
    mark_of(tab.color_at(board(lens), pixel.x, pixel.y))
  })

  if spots.is_empty() { panic("a panel is painted in none of the panels' colors") }
  Mark.all.max_by(mark => spots.count(spot => spot == mark)) else :undecided
}

pub fn painted_shell(tab: BrowserTab, turn: Turn = first_turn, sphere: Sphere = ball) -> Text {
  marks.spell(List.filled_by(sphere.panels.size, panel => painted_mark(tab, panel, turn, sphere)))
}

// A panel of the ring, by its place in the shell. `state` is more of the selector, as in ":focus".
pub fn wedge(panel: Int, state: Str = "") -> Text { css("#panel-{panel}{state}") }

// A panel of the ring, by the number that the ring gives it.
pub fn panel_named(number: Int) -> Text { css(".wedge[aria-label^='Panel {number},']") }

pub fn status(tab: BrowserTab) -> Text { tab.texts(css(".advice p")).join(" ") }

// What each notice says, without its button.
pub fn notices(tab: BrowserTab) -> List<Text> {
  tab.texts(css(".toast")).map(text => text.replace(" ×", ""))
}

// The color of the line between two panels.
pub fn edge_color(
  tab: BrowserTab,
  panel: Size,
  neighbor: Size,
  turn: Turn = first_turn,
  sphere: Sphere = ball,
) -> TestColor {
  lens = lens_for(panel, turn, sphere)
  between = sphere.panels[panel].center.mix(sphere.panels[neighbor].center, 0.5).normalize_or_zero()
  pixel = camera_of(tab, lens, turn).on_screen(between)
  tab.color_at(board(lens), pixel.x, pixel.y)
}

pub fn is_azure(color: TestColor) -> Bool { color.r < 110 and color.g > 170 and color.b > 230 }

// Gives the first puzzle's undecided panels their right marks, by clicks on the globe and the map.
pub fn finish_by_clicks(tab: BrowserTab, leave_out: [Size] = []) {
  for panel in 0..givens.size {
    if givens[panel] == '.' and not leave_out.has(panel) {
      click_panel(tab, panel, times: if solution[panel] == '#' { 1 } else { 2 })
    }
  }
}

// Gives a red dwarf's panels their right marks, whatever they have now, by Enter in the ring.
pub fn finish_by_keys(tab: BrowserTab, number: Int = 1, leave_out: [Size] = []) {
  puzzle = set_puzzle(:dwarf, number).puzzle
  var done = leave_out.list()
  for index, band in puzzle.plan.bands {
    waiting =
      band.panels.filter(panel => puzzle.givens[panel] == :undecided and not done.has(panel))
    if not waiting.is_empty() { tab.click(css("#clue-{index}")) }
    for panel in waiting {
      wanted = puzzle.solution[panel]
      while tab.count(wedge(panel, ".mark-{wanted.name}")) == 0 {
        tab.press_in(wedge(panel), if wanted == :solid { "enter" } else { "shift+enter" })
      }
    }

    done.extend(waiting)
  }
}

// The open logbook's headings and rows, from top to bottom.
pub fn logbook_lines(tab: BrowserTab) -> List<Text> { tab.texts(css(".logbook h3, .logbook li")) }

pub fn read_logbook(tab: BrowserTab) -> List<Text> {
  tab.click("Logbook")
  lines = logbook_lines(tab)
  tab.press("escape")
  lines
}

// The whole logbook, if only red dwarfs have been played.
pub fn dwarfs(counts: Str, rows: List<Text> = []) -> List<Text> {
  others: List<Text> = ["Yellow sun: 0 solved, 0 begun", "Blue giant: 0 solved, 0 begun"]
  List.filled(1, "Red dwarf: {counts}") + rows + others
}

// What's said of the hints under a finished globe.
pub fn verdict(tab: BrowserTab) -> Text { tab.texts(css(".desk .verdict")).join("") }

pub fn has_tick(tab: BrowserTab) -> Bool { tab.count(role(:img, "Solved")) == 1 }

pub fn stored_save(tab: BrowserTab) -> Text? { tab.stored(:unsent, "sun-shell") }

pub fn stored_progress(tab: BrowserTab) -> Progress {
  json.decode<Progress>(stored_save(tab) else return Progress())
}

// The first puzzle's saved marks, or its givens if there are none.
pub fn stored_marks(tab: BrowserTab) -> Text {
  saved = stored_progress(tab).marks(dwarf(1))
  if saved.is_empty() { givens } else { marks.spell(saved) }
}

// Replaces the save from outside the page. A frozen tab doesn't hear of that.
pub fn store_save(tab: BrowserTab, save: Str?, is_heard: Bool = true) {
  tab.store(:unsent, "sun-shell", save, is_heard: is_heard)
}

// The build that another tab has.
pub type Build = older | current

// Saves a shell's marks as another tab would. The current build adds a move to the save. An older
// one's save has only this shell, and no logbook.
pub fn store_marks(
  tab: BrowserTab,
  build: Build,
  choice: Choice,
  spelled: Str,
  is_heard: Bool = true,
) {
  save = match build {
    :older => older_save([("{choice.star.name}-{choice.number}", spelled)])
    :current => {
      var theirs = stored_progress(tab)
      puzzle = set_puzzle(choice.star, choice.number).puzzle
      theirs.record(choice, Game(puzzle, marks.parse(spelled)))
      json.encode(theirs)
    }
  }

  store_save(tab, save, is_heard: is_heard)
}

// Opens the first puzzle as an older build left it. With less motion, the planets stay still.
pub fn open_saved(marks: Str) -> BrowserTab {
  tab = open_page()
  tab.set_reduced_motion(true)
  store_marks(tab, :older, dwarf(1), marks)
  tab.reload()
  settle()
  tab
}

// Loads the page with nothing stored but this, and doesn't wait for its shells to be checked.
pub fn open_older_save(save: Str, area: TabStorageArea = :unsent) -> BrowserTab {
  tab = open_page()
  store_save(tab, none, is_heard: false)
  tab.store(area, "sun-shell", save, is_heard: false)
  tab.reload()
  tab
}
