// Tabs that share a save follow each other's moves, even those that they didn't hear of.
import random
import test_tabs { BrowserTab }
import ../choice { dwarf }
import ../helpers { Build, givens, open_page, status, store_marks, stored_marks, wedge }
import ../rules/marks { Mark, parse, spell }

with test_tabs

test "two tabs on one puzzle build the same shell" {
  set_time_limit(2m)
  (left, right) = (open_page(), open_page())
  left.right_click(wedge(0))
  right.click(wedge(33))
  expect status(left) == "27 panels left to decide." and status(right) == status(left)
  expect left.is_disabled("Undo")
  right.click("Undo")
  expect left.name_of(wedge(0)) == "Panel 1, open" and status(left) == "28 panels left to decide."
}

test "a tab that hasn't heard of another's marks doesn't erase them" {
  tab = open_page()
  store_marks(tab, each(Build.all), dwarf(1), "o##" + givens[3..], is_heard: false)
  tab.click(wedge(33))
  expect status(tab) == "25 panels left to decide."
  tab.reload()
  expect status(tab) == "25 panels left to decide."
}

test "a tab that's on another puzzle leaves this one alone" {
  (left, right) = (open_page(), open_page("/?star=dwarf&shell=2"))
  left.right_click(wedge(0))
  right.click("Hint")
  right.click("Mark it")
  expect left.is_enabled("Undo")
  left.reload()
  expect left.name_of(wedge(0)) == "Panel 1, open"
}

test "a hint is withdrawn when another tab changes the shell" {
  (left, right) = (open_page(), open_page())
  left.click("Hint")
  right.click(wedge(33))
  expect left.is_visible("Hint") and not left.is_visible("Mark it")
}

test "a move is saved even if it takes back just the mark that the tab missed" {
  tab = open_page()
  tab.click(wedge(0))
  store_marks(tab, :current, dwarf(1), "o" + givens[1..], is_heard: false)
  tab.right_click(wedge(0))
  expect stored_marks(tab) == "#" + givens[1..]
}

test "a hint about a mistake that another tab has mended clears nothing" {
  tab = open_page()
  tab.click(wedge(0))
  tab.click("Hint")
  store_marks(tab, each(Build.all), dwarf(1), "o" + givens[1..], is_heard: false)
  tab.click("Clear it")
  expect stored_marks(tab) == "o" + givens[1..] and tab.count(wedge(0, ".mark-open")) == 1
}

// The rest of this file compares a run of moves in two tabs with a plain model.

// Some undecided panels of the first band. This tab marks the first two, and another tab the rest.
const panels: [Size] = [0, 9, 33, 37, 36, 13, 16]

type Event =
  | press(is_second: Bool)
  | undo
  | redo
  | start_over
  | look_away
  | other_tab(is_heard: Bool)

fn shows(tab: BrowserTab, marks: [Mark]) -> Bool {
  panels.all(panel => tab.count(wedge(panel, ".mark-{marks[panel].name}")) == 1)
}

// `shells` is what Undo and Redo go through, and another tab's mark starts that list again.
fn compare_with_model(events: [Event], other_build: Build) {
  tab = open_page()
  var shells = List.filled(1, parse(givens)), now = 0
  for event in events {
    var next = shells[now]
    match event {
      :press(is_second) => {
        panel = panels[Int(is_second)]
        tab.click(wedge(panel))
        next[panel] = Mark.all[(Int(next[panel]) + 1) % 3]
      }
      :undo => {
        tab.press("ctrl+z")
        now = max(now - 1, 0)
        next = shells[now]
      }
      :redo => {
        tab.press("ctrl+shift+z")
        now = min(now + 1, shells.size - 1)
        next = shells[now]
      }
      :start_over => {
        if tab.is_disabled("Start over") { continue }
        tab.click("Start over")
        next = parse(givens)
      }
      :look_away => {
        tab.click("Next shell")
        tab.click("Previous shell")
        (shells, now) = ([next], 0)
      }
      :other_tab(is_heard) => {
        panel = panels[2..].first_where(it => next[it] == :undecided) else continue
        next[panel] = :solid
        store_marks(tab, other_build, dwarf(1), spell(next), is_heard: is_heard)
        (shells, now) = ([next], 0)
        if not is_heard { continue }
      }
    }

    if next != shells[now] {
      now += 1
      shells.truncate(now)
      shells.push(next)
    }

    expect stored_marks(tab) == spell(shells[now])
    expect shows(tab, shells[now])
  }
}

const kinds: [Event] = [
  :press(false), :press(true), :undo, :redo, :start_over, :look_away, :other_tab(false),
  :other_tab(true),
]

// Each run needs a browser, so there are a few long ones, and not hundreds of generated ones.
test "each move is made on the newest saved shell, and what's shown is what's saved" {
  set_time_limit(3m)
  var rng = random.new(each(1..=6))
  compare_with_model(List.filled_by(40, _ => kinds[rng.below(kinds.size)]), each(Build.all))
}

test "so is the first move after a save that the tab missed" {
  set_time_limit(2m)
  move = each(Event.press(true), :undo, :redo, :start_over, :look_away)
  events: List<Event> = [:press(false), :press(false), :undo, :other_tab(false), move, :undo]
  compare_with_model(events, each(Build.all))
}
