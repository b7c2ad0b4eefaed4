import random
import test_tabs { BrowserTab, css, role, wait }
import ../helpers {
  givens, notices, open_page, open_saved, painted_shell, panel_named, solution, status, stored_save,
  wedge,
}
import ../planets { Planet }
import ../setter { Star, System, set_puzzle }
import ../space/camera { first_turn, spun }

with test_tabs

test "the arrows turn the shell the way that they point, and quick presses add up" {
  set_time_limit(2m)
  tab = open_page()
  for key in ["right", "right", "right", "up"] { tab.press(key) }
  wait(2s)
  turn = spun(spun(first_turn, point(0.0, 3.0 * arrow_turn, 0.0)), point(-arrow_turn, 0.0, 0.0))
  expect painted_shell(tab, turn) == givens
}

test "N and P go round the planets" {
  tab = open_page()
  tab.press("p")
  expect tab.texts(css(".dial .title")) == ["Frost"]
  tab.press("n")
  tab.press("n")
  expect tab.texts(css(".dial .title")) == ["Briar"]
}

test "the keys for a hint, Undo and Redo work" {
  tab = open_page()
  tab.press("h")
  tab.press("h")
  expect status(tab) == "28 panels left to decide."
  tab.press("ctrl+z")
  expect tab.is_disabled("Undo")
  tab.press("ctrl+shift+z")
  expect status(tab) == "28 panels left to decide."
}

test "the help has a worked example, and the game's keys wait until it's closed" {
  tab = open_page()
  tab.press("?")
  expect tab.is_visible("5 windows, and a longest dark of 4")
  tab.press("h")
  tab.press("escape")
  expect tab.count(role(:dialog)) == 0 and tab.is_visible("Hint")
  tab.click("How to play")
  tab.click("Back to the shell")
  expect tab.count(role(:dialog)) == 0
}

test "left and down turn the shell the other way" {
  set_time_limit(2m)
  tab = open_page()
  for key in ["left", "down", "down"] { tab.press(key) }
  wait(2s)
  turn = spun(spun(first_turn, point(0.0, -arrow_turn, 0.0)), point(2.0 * arrow_turn, 0.0, 0.0))
  expect painted_shell(tab, turn) == givens
}

// The repeats aren't a multiple of three, which would take a panel round to where it began.
fn hold(tab: BrowserTab, key: Str) {
  tab.key_down(key)
  for _ in 0..7 { tab.key_repeat(key) }
  tab.key_up(key)
}

test "holding H shows one hint, and doesn't give the puzzle away" {
  set_time_limit(2m)
  tab = open_page()
  hold(tab, "h")
  expect tab.is_visible("Mark it") and tab.is_disabled("Undo")
}

test "wherever the focus is, a key that's held marks just what one press of it does" {
  set_time_limit(3m)
  place = each(css(".buttons > :last-child"), wedge(0), css("#clue-1"))
  letters = commands.map(command => Text(command.keys)).filter(key => key.size == 1 and key != "?")
  (pressed, held) = (open_page(), open_page(browser: "other"))
  for key in letters + ["enter", "space"] {
    pressed.click(css("#clue-0"))
    held.click(css("#clue-0"))
    pressed.press_in(place, key)
    held.focus(place)
    hold(held, key)
    for tab in [pressed, held] { tab.press("escape") }  // L has opened the logbook.
    expect (key, stored_save(held)) == (key, stored_save(pressed))
  }
}

fn focused_panel(tab: BrowserTab) -> Text {
  if tab.count(css(".wedge:focus")) == 0 { return "outside the ring" }
  name = tab.name_of(css(".wedge:focus")).split(',').list()
  "{tab.texts(css(".dial .title")).join("")}'s {name[0]},{name[1]}"
}

test "N takes the focus along to the next ring, where Enter marks a panel" {
  tab = open_page()
  tab.press_in(panel_named(1), "n")
  expect focused_panel(tab) == "Briar's Panel 1, undecided"
  tab.press("enter")
  expect focused_panel(tab) == "Briar's Panel 1, solid"
  expect status(tab) == "28 panels left to decide."
  tab.press("n")
  expect focused_panel(tab) == "Clover's Panel 1, undecided"
}

test "the focus stays on a panel that both rings have" {
  tab = open_page()
  tab.press_in(panel_named(7), "p")
  expect focused_panel(tab) == "Frost's Panel 5, undecided"
  tab.press("n")
  expect focused_panel(tab) == "Azure's Panel 7, undecided"
}

test "the focus passes over marked and bolted panels" {
  tab = open_page()
  tab.click(css("#clue-1"))
  for number in [1, 2] { tab.click(panel_named(number)) }
  tab.click(css("#clue-0"))
  tab.press_in(panel_named(1), "n")
  expect focused_panel(tab) == "Briar's Panel 4, undecided"
}

test "a panel that the focus has left is no longer outlined" {
  tab = open_page()
  tab.press_in(panel_named(9), "n")
  tab.press("p")
  expect tab.name_of(css(".wedge.hovered")) == "Panel 1, undecided"
  expect focused_panel(tab) == "Azure's Panel 1, undecided"
}

test "H takes the focus to the hinted panel, and leaves it there once that's marked" {
  tab = open_page()
  tab.press_in(panel_named(1), "h")
  expect focused_panel(tab) == "Clover's Panel 6, undecided" and tab.is_focused(css(".hinted"))
  tab.press("h")
  expect focused_panel(tab) == "Clover's Panel 6, solid"
}

test "a hint that's off the ring doesn't draw the focus, even when P brings it into view" {
  tab = open_page()
  tab.press_in(panel_named(9), "enter")
  for key in ["n", "h"] { tab.press(key) }
  expect status(tab) == "This panel is marked wrongly."
  expect focused_panel(tab) == "Briar's Panel 1, undecided"
  tab.press("p")
  expect tab.name_of(css(".hinted")) == "Panel 9, solid"
  expect focused_panel(tab) == "Azure's Panel 1, undecided"
}

test "N leaves the focus on the Hint button" {
  tab = open_page()
  tab.press_in("Hint", "n")
  expect tab.texts(css(".dial .title")) == ["Briar"] and tab.is_focused("Hint")
}

fn ring_shown(tab: BrowserTab, system: System) -> List<Size> {
  title = tab.texts(css(".dial .title")).join("")
  band = Planet.all.find_where(planet => planet.label == title) else panic("a planet is chosen")
  system.puzzle.plan.bands[band].panels
}

// Presses each key, starting from a panel of the first ring, and says where the focus must be.
fn expect_focus_to_follow(tab: BrowserTab, system: System, start: Int, keys: [Str]) {
  var focused = ring_shown(tab, system)[start]
  tab.focus(wedge(focused))
  for key in keys {
    tab.press(key)
    ring = ring_shown(tab, system)
    hinted = ring.first_where(panel => key == "h" and tab.count(wedge(panel, ".hinted")) == 1)
    if hinted is some(panel) {
      focused = panel
    } else if not ring.has(focused) {
      focused = ring.first_where(it => tab.count(wedge(it, ".mark-undecided")) == 1) else ring[0]
    }

    expect (key, tab.count(wedge(focused, ":focus.hovered"))) == (key, 1)
    expect tab.count(css(".wedge.hovered")) == 1
  }
}

// Enter makes mistakes, whose hints may be about a panel that isn't on the ring.
const ring_keys: [Str] = ["n", "n", "p", "p", "h", "h", "h", "enter", "ctrl+z", "left"]

test "whatever keys are pressed in the ring, the right panel has the focus and the only outline" {
  set_time_limit(4m)
  star = each(Star.dwarf, :sun, :giant)
  var rng = random.new(Int(star) + 1)
  tab = open_page("/?star={star.name}&shell=1")
  keys = List.filled_by(40, _ => ring_keys[rng.below(ring_keys.size)])
  expect_focus_to_follow(tab, set_puzzle(star, 1), rng.below(10), keys)
}

test "so it has on rings with nothing left to decide, and once the shell is solved" {
  set_time_limit(2m)
  tab = open_saved(solution[..33] + "." + solution[34..])
  keys = "n n n n n h h p p h p p p".split(' ').list()
  expect_focus_to_follow(tab, set_puzzle(:dwarf, 1), 3, keys)
  expect tab.is_visible("Build another")
}

test "no key for a planet or a hint moves a focus that's outside the ring" {
  set_time_limit(2m)
  tab = open_page()
  for place in [css("body"), css("#clue-1"), css(".buttons > :last-child"), css(".help-button")] {
    if place != css("body") { tab.focus(place) }
    for key in ["n", "h", "p", "h"] {
      tab.press(key)
      expect focused_panel(tab) == "outside the ring" and tab.count(css(".wedge.hovered")) == 0
      expect place == css("body") or tab.is_focused(place)
    }
  }
}

test "no key opens another dialog or copies a link while the help or the logbook is open" {
  tab = open_page()
  tab.click("How to play")
  for key in ["l", "c", "n", "h"] { tab.press(key) }
  expect tab.count(css("dialog")) == 1 and notices(tab).is_empty()
  tab.press("escape")
  tab.click("Logbook")
  for key in ["c", "escape"] { tab.press(key) }
  expect tab.count(css("dialog")) == 0 and tab.copied() is none
  expect tab.texts(css(".dial .title")) == ["Azure"] and tab.count(css("p.hint")) == 0
}
