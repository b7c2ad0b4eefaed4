import json
import random
import test_tabs { BrowserTab, css, role }
import ../helpers { givens, open_page, status, store_marks }
import ../rules/marks { parse, spell }

with test_tabs

// Some undecided panels of the first band. This tab marks the first two, and another tab the rest.
const panels: [Size] = [0, 9, 33, 37, 36, 13, 16]

type Event =
  | press(is_second: Bool)
  | undo
  | redo
  | start_over
  | look_away
  | other_tab(is_heard: Bool)

fn saved_marks(tab: BrowserTab) -> Text {
  progress = json.decode<Progress>(tab.stored(:unsent, "sun-shell") else "\{}")
  marks = progress.marks(Choice { star: :dwarf, number: 1 })
  if marks.is_empty() { givens } else { spell(marks) }
}

fn shows(tab: BrowserTab, marks: [Mark]) -> Bool {
  panels.all(panel => tab.count(css("#panel-{panel}.mark-{marks[panel].name}")) == 1)
}

// `shells` is what Undo and Redo go through, and another tab's mark starts that list again.
fn compare_with_model(events: [Event]) {
  tab = open_page()
  var shells = List.filled(1, parse(givens)), now = 0
  for event in events {
    var next = shells[now]
    match event {
      :press(is_second) => {
        panel = panels[Int(is_second)]
        tab.click(css("#panel-{panel}"))
        next[panel] = Mark.all[(Int(next[panel]) + 1) % 3]
      }
      :undo => {
        tab.press("ctrl+z")
        now = max(now - 1, 0)
        next = shells[now]
      }
      :redo => {
        tab.press("ctrl+shift+z")
        now = min(now + 1, shells.size - 1)
        next = shells[now]
      }
      :start_over => {
        if tab.is_disabled("Start over") { continue }
        tab.click("Start over")
        next = parse(givens)
      }
      :look_away => {
        tab.click("Next shell")
        tab.click("Previous shell")
        (shells, now) = ([next], 0)
      }
      :other_tab(is_heard) => {
        panel = panels[2..].first_where(it => next[it] == :undecided) else continue
        next[panel] = :solid
        store_marks(tab, "dwarf-1", spell(next), is_heard: is_heard)
        (shells, now) = ([next], 0)
        if not is_heard { continue }
      }
    }

    if next != shells[now] {
      now += 1
      shells.truncate(now)
      shells.push(next)
    }

    expect saved_marks(tab) == spell(shells[now])
    expect shows(tab, shells[now])
  }
}

const kinds: [Event] = [
  :press(false), :press(true), :undo, :redo, :start_over, :look_away, :other_tab(false),
  :other_tab(true),
]

// Each run needs a browser, so there are a few long ones, and not hundreds of generated ones.
test "each move is made on the newest saved shell, and what's shown is what's saved" {
  set_time_limit(3m)
  var rng = random.new(each(1..=6))
  compare_with_model(List.filled_by(40, _ => kinds[rng.below(kinds.size)]))
}

test "so is the first move after a save that the tab missed" {
  set_time_limit(2m)
  move = each(Event.press(true), :undo, :redo, :start_over, :look_away)
  compare_with_model([:press(false), :press(false), :undo, :other_tab(false), move, :undo])
}

test "a hint about a mistake that another tab has mended clears nothing" {
  tab = open_page()
  tab.click(css("#panel-0"))
  tab.click("Hint")
  store_marks(tab, "dwarf-1", "o" + givens[1..], is_heard: false)
  tab.click("Clear it")
  expect saved_marks(tab) == "o" + givens[1..] and tab.count(css("#panel-0.mark-open")) == 1
}

test "marks that couldn't be saved are kept in the tab, and saved once there's room" {
  set_time_limit(2m)
  tab = open_page()
  tab.click(css("#panel-0"))
  tab.set_storage_full(true)
  tab.click(css("#panel-0"))
  tab.click(css("#panel-9"))
  tab.click("Next shell")
  tab.click("Previous shell")
  tab.set_storage_full(false)
  tab.click(css("#panel-9"))
  expect saved_marks(tab) == "o" + givens[1..9] + "o" + givens[10..]
}

test "a tab whose save failed saves again, though another tab has saved meanwhile" {
  set_time_limit(2m)
  tab = open_page()
  tab.click(css("#panel-0"))
  tab.set_storage_full(true)
  tab.click(css("#panel-9"))
  expect tab.count(role(:alert)) == 1
  tab.set_storage_full(false)

  other = open_page("/?star=sun&shell=1")
  for _ in 0..2 { other.press("h") }
  one_mark_made = status(other)
  expect one_mark_made.ends_with("left to decide.")

  tab.click(css(".wedge[aria-label^='Panel 7,']"))
  expect tab.count(role(:alert)) == 0
  tab.reload()
  for number in [1, 7, 9] {
    expect tab.count(css("[aria-label^='Panel {number}, solid']")) == 1
  }

  expect status(tab) == "26 panels left to decide."
  tab.click("Yellow sun")
  expect status(tab) == one_mark_made
}
