import json
import random
import test_tabs { BrowserTab, TabStorageArea, css, open_blank_tab, role, wait }
import ../helpers {
  Build, dwarfs, finish_by_keys, follow_hints, givens, open_page, panel_named, read_logbook, settle,
  status, store_marks, store_save, stored_marks, stored_progress, stored_save, wedge,
}
import ../progress { dwarf, older_save }
import ../rules/marks { parse, spell }

with test_tabs

// Some undecided panels of the first band. This tab marks the first two, and another tab the rest.
const panels: [Size] = [0, 9, 33, 37, 36, 13, 16]

type Event =
  | press(is_second: Bool)
  | undo
  | redo
  | start_over
  | look_away
  | other_tab(is_heard: Bool)

fn shows(tab: BrowserTab, marks: [Mark]) -> Bool {
  panels.all(panel => tab.count(wedge(panel, ".mark-{marks[panel].name}")) == 1)
}

// `shells` is what Undo and Redo go through, and another tab's mark starts that list again.
fn compare_with_model(events: [Event], other_build: Build) {
  tab = open_page()
  var shells = List.filled(1, parse(givens)), now = 0
  for event in events {
    var next = shells[now]
    match event {
      :press(is_second) => {
        panel = panels[Int(is_second)]
        tab.click(wedge(panel))
        next[panel] = Mark.all[(Int(next[panel]) + 1) % 3]
      }
      :undo => {
        tab.press("ctrl+z")
        now = max(now - 1, 0)
        next = shells[now]
      }
      :redo => {
        tab.press("ctrl+shift+z")
        now = min(now + 1, shells.size - 1)
        next = shells[now]
      }
      :start_over => {
        if tab.is_disabled("Start over") { continue }
        tab.click("Start over")
        next = parse(givens)
      }
      :look_away => {
        tab.click("Next shell")
        tab.click("Previous shell")
        (shells, now) = ([next], 0)
      }
      :other_tab(is_heard) => {
        panel = panels[2..].first_where(it => next[it] == :undecided) else continue
        next[panel] = :solid
        store_marks(tab, other_build, dwarf(1), spell(next), is_heard: is_heard)
        (shells, now) = ([next], 0)
        if not is_heard { continue }
      }
    }

    if next != shells[now] {
      now += 1
      shells.truncate(now)
      shells.push(next)
    }

    expect stored_marks(tab) == spell(shells[now])
    expect shows(tab, shells[now])
  }
}

const kinds: [Event] = [
  :press(false), :press(true), :undo, :redo, :start_over, :look_away, :other_tab(false),
  :other_tab(true),
]

// Each run needs a browser, so there are a few long ones, and not hundreds of generated ones.
test "each move is made on the newest saved shell, and what's shown is what's saved" {
  set_time_limit(3m)
  var rng = random.new(each(1..=6))
  compare_with_model(List.filled_by(40, _ => kinds[rng.below(kinds.size)]), each(Build.all))
}

test "so is the first move after a save that the tab missed" {
  set_time_limit(2m)
  move = each(Event.press(true), :undo, :redo, :start_over, :look_away)
  events: List<Event> = [:press(false), :press(false), :undo, :other_tab(false), move, :undo]
  compare_with_model(events, each(Build.all))
}

test "a move is saved even if it takes back just the mark that the tab missed" {
  tab = open_page()
  tab.click(wedge(0))
  store_marks(tab, :current, dwarf(1), "o" + givens[1..], is_heard: false)
  tab.right_click(wedge(0))
  expect stored_marks(tab) == "#" + givens[1..]
}

test "a hint about a mistake that another tab has mended clears nothing" {
  tab = open_page()
  tab.click(wedge(0))
  tab.click("Hint")
  store_marks(tab, each(Build.all), dwarf(1), "o" + givens[1..], is_heard: false)
  tab.click("Clear it")
  expect stored_marks(tab) == "o" + givens[1..] and tab.count(wedge(0, ".mark-open")) == 1
}

test "marks that couldn't be saved are kept in the tab, and saved once there's room" {
  set_time_limit(2m)
  tab = open_page()
  tab.click(wedge(0))
  tab.set_storage_full(true)
  tab.click(wedge(0))
  tab.click(wedge(9))
  tab.click("Next shell")
  tab.click("Previous shell")
  tab.set_storage_full(false)
  tab.click(wedge(9))
  expect stored_marks(tab) == "o" + givens[1..9] + "o" + givens[10..]
}

test "a tab whose save failed saves again, though another tab has saved meanwhile" {
  set_time_limit(2m)
  tab = open_page()
  tab.click(wedge(0))
  tab.set_storage_full(true)
  tab.click(wedge(9))
  expect tab.count(role(:alert)) == 1
  tab.set_storage_full(false)

  other = open_page("/?star=sun&shell=1")
  follow_hints(other, 1)
  one_mark_made = status(other)
  expect one_mark_made.ends_with("left to decide.")

  tab.click(panel_named(7))
  expect tab.count(role(:alert)) == 0
  tab.reload()
  for number in [1, 7, 9] {
    expect tab.count(css("[aria-label^='Panel {number}, solid']")) == 1
  }

  expect status(tab) == "26 panels left to decide."
  tab.click("Yellow sun")
  expect status(tab) == one_mark_made
}

// These happen on the first two red dwarfs.
type Mishap =
  | mark
  | change_shell
  | fill_storage
  | make_room
  | other_tab_marks(is_same_shell: Bool, is_heard: Bool)
  | other_tab_visits(is_heard: Bool)

// One shell's marks in storage, and in this tab. This tab marks `free[0]`, and another the rest.
data ModelShell { number: Number, free: List<Size>, stored: List<Mark>, in_tab: List<Mark> }

fn model_shell(number: Number) -> ModelShell {
  puzzle = set_puzzle(:dwarf, number).puzzle
  free = puzzle.plan.bands[0].panels.filter(panel => puzzle.givens[panel] == :undecided)
  ModelShell { number, free, stored: puzzle.givens, in_tab: puzzle.givens }
}

fn compare_saves_with_model(mishaps: [Mishap]) {
  tab = open_page()
  var shells = [model_shell(1), model_shell(2)], now = 0, has_room = true, sun: Number = 1
  for mishap in mishaps {
    match mishap {
      :mark => {
        edit shell = shells[now]
        panel = shell.free[0]
        tab.click(wedge(panel))
        shell.in_tab[panel] = Mark.all[(Int(shell.in_tab[panel]) + 1) % 3]
      }
      :change_shell => {
        tab.click(if now == 0 { "Next shell" } else { "Previous shell" })
        now = 1 - now
      }
      :fill_storage | :make_room => {
        has_room = mishap == :make_room
        tab.set_storage_full(not has_room)
        continue
      }
      :other_tab_marks(is_same_shell, is_heard) => {
        edit shell = shells[if is_same_shell { now } else { 1 - now }]
        panel = shell.free[1..].first_where(it => shell.stored[it] == :undecided) else continue
        shell.stored[panel] = :solid
        shell.in_tab = shell.stored
        store_marks(tab, :current, dwarf(shell.number), spell(shell.stored), is_heard: is_heard)
        if not is_heard { continue }
      }
      :other_tab_visits(is_heard) => {
        sun += 1
        tab.store(:local, "last-shell/sun", "{sun}", is_heard: is_heard)
        continue
      }
    }

    if has_room and mishap is :mark | :change_shell {
      for edit shell in shells { shell.stored = shell.in_tab }
      expect tab.count(role(:alert)) == 0
    }

    stored = stored_progress(tab)
    expect (tab.stored(:local, "last-shell/sun") else "1") == "{sun}"
    for shell in shells {
      opened = Game(set_puzzle(:dwarf, shell.number).puzzle, stored.marks(dwarf(shell.number)))
      expect spell(opened.marks) == spell(shell.stored)
    }

    shown = shells[now]
    expect shown.free.all(it => tab.count(wedge(it, ".mark-{shown.in_tab[it].name}")) == 1)
  }
}

const by_other_tabs: [Mishap] = [
  :other_tab_marks(true, true), :other_tab_marks(true, false), :other_tab_marks(false, true),
  :other_tab_marks(false, false), :other_tab_visits(true), :other_tab_visits(false),
]

test "once there's room, a move saves every shell, except one that another tab has saved since" {
  set_time_limit(3m)
  meanwhile = by_other_tabs[each(0..6)]
  compare_saves_with_model([
    :mark,
    :fill_storage,
    :mark,
    :change_shell,
    :mark,
    :make_room,
    meanwhile,
    :mark,
    :mark,
  ])
}

test "no run of full storage and other tabs' saves loses a mark that should be kept" {
  set_time_limit(4m)
  var rng = random.new(each(1..=4))
  own: [Mishap] = [:mark, :mark, :mark, :change_shell, :fill_storage, :make_room]
  compare_saves_with_model(List.filled_by(50, _ => {
    if rng.below(4) == 0 { by_other_tabs[rng.below(6)] } else { own[rng.below(6)] }
  }))
}

test "an Undo with nothing to undo still saves the marks on another shell" {
  set_time_limit(2m)
  tab = open_page()
  tab.set_storage_full(true)
  tab.click(wedge(0))
  tab.click("Next shell")
  tab.set_storage_full(false)
  tab.press("ctrl+z")
  expect stored_marks(tab) == "#" + givens[1..] and tab.count(role(:alert)) == 0
}

test "a tab that couldn't save even its visit still follows other tabs, and saves later" {
  set_time_limit(2m)
  compare_saves_with_model([
    :fill_storage, :change_shell, :make_room, :other_tab_marks(true, true), :mark,
  ])
}

test "room that's made by clearing the save doesn't cost the marks that weren't in it" {
  set_time_limit(2m)
  tab = open_page()
  tab.click(wedge(0))
  tab.set_storage_full(true)
  tab.click(wedge(0))
  tab.set_storage_full(false)
  store_save(tab, none, is_heard: each(true, false))
  tab.click("Next shell")
  expect stored_marks(tab) == "o" + givens[1..]
}

type Opening = page | reload | tab | next_shell | star | logbook_row | typed_number | unfit_link

fn open_by(tab: BrowserTab, opening: Opening) {
  match opening {
    :page => tab.visit("/?star=dwarf&shell=7")
    :reload => tab.reload()
    :tab => open_page("/?star=sun&shell=2").close()
    :next_shell => tab.click("Next shell")
    :star => tab.click("Yellow sun")
    :logbook_row => {
      tab.click("Logbook")
      tab.press_in(
        if tab.count(css(".shell-row")) > 0 { css(".shell-row") } else { "Close" },
        "enter",
      )
    }
    :typed_number => {
      tab.click("Logbook")
      tab.type("Go to shell", "9")
      tab.press_in("Go to shell", "enter")
    }
    :unfit_link => tab.visit("/?star=dwarf&shell=3&marks=s")
  }

  settle()
}

type Save = nothing | older | current

// A busy tab reads the save as it was when it got busy, so whatever it wrote could erase a move.
// Any write to this area counts, since Stet then copies all of it for the next crash.
test "no way of opening a shell writes where the marks are saved" {
  set_time_limit(4m)
  tab = open_page()
  match each(Save.nothing, :older, :current) {
    :nothing => {}
    :older => store_marks(tab, :older, dwarf(1), "o" + givens[1..])
    :current => tab.click(wedge(0))
  }

  (keys, save) = (tab.stored_keys(:unsent), stored_save(tab))
  for opening in Opening.all {
    open_by(tab, opening)
    expect (opening, stored_save(tab)) == (opening, save)
    expect tab.stored_keys(:unsent) == keys
  }
}

const damage_notice = "Your saved marks couldn't be read, so the shells start afresh."

fn damage_notices(tab: BrowserTab) -> Int { tab.count(css(".toast", showing: damage_notice)) }

test "a save that can't be read is reported until that's dismissed, and not on the next visit" {
  set_time_limit(2m)
  damaged = `{"shells": {"dwarf-2": 7}}`
  tab = open_page()
  store_save(tab, damaged)
  tab.reload()
  expect tab.is_visible(damage_notice)
  tab.click(wedge(9))
  tab.set_frame_rate(1)
  wait(1m)
  expect tab.is_visible(damage_notice) and status(tab) == "28 panels left to decide."

  tab.click("Dismiss")
  tab.click(wedge(0))
  expect not tab.is_visible(damage_notice)
  tab.reload()
  expect tab.name_of(wedge(0)) == "Panel 1, solid" and not tab.is_visible(damage_notice)
  expect tab.stored(:unsent, "sun-shell.unread") == damaged
}

const unreadable_saves: [Str] = [
  "",
  "\{",
  "[]",
  `{"shells": {"dwarf-2": 7}}`,
  `{"last_star": "comet"}`,
  `{"numbers": {"sun": 0}}`,
]

// Marks that don't fit their puzzle are ignored, but the rest of that save still opens.
const readable_saves: [Str] = ["\{}", `{"shells": {"dwarf-1": "##o"}}`, `{"newer_field": 1}`]

test "the notice shows on just the visit that sets a save aside, wherever that was kept" {
  set_time_limit(4m)
  area = each(TabStorageArea.unsent, :local)
  tab = open_page()
  expect not tab.is_visible(damage_notice)
  for text in unreadable_saves.list() + readable_saves {
    is_unreadable = unreadable_saves.has(text)
    for key in tab.stored_keys(:unsent) { tab.store(:unsent, key, none) }
    tab.store(area, "sun-shell", text)
    tab.reload()
    expect (text, damage_notices(tab)) == (text, Int(is_unreadable))
    aside = if area == :local { "sun-shell" } else { "sun-shell.unread" }
    if is_unreadable { expect tab.stored(area, aside) == text }
    tab.reload()
    expect (text, damage_notices(tab)) == (text, 0)
  }
}

test "a save that's damaged during a visit is reported by the move that sets it aside" {
  set_time_limit(2m)
  tab = open_page()
  store_save(tab, "\{", is_heard: each(true, false))
  tab.click(wedge(0))
  expect tab.is_visible(damage_notice) and tab.stored(:unsent, "sun-shell.unread") == "\{"
  expect stored_marks(tab) == "#" + givens[1..]
}

test "with no room to set a damaged save aside, it's reported once, and kept until there is" {
  set_time_limit(2m)
  tab = open_page()
  store_save(tab, "\{")
  tab.set_storage_full(true)
  tab.reload()
  for _ in 0..2 { tab.click(wedge(0)) }
  expect damage_notices(tab) == 1 and stored_save(tab) == "\{"
  tab.set_storage_full(false)
  tab.click(wedge(0))
  expect damage_notices(tab) == 1 and tab.stored(:unsent, "sun-shell.unread") == "\{"
}

test "a damaged save is set aside at once, even if an older build's save stands in for it" {
  set_time_limit(2m)
  tab = open_page()
  tab.store(
    :local,
    "sun-shell",
    `{"numbers":{"dwarf":1},"shells":{"dwarf-1":"o` + givens[1..] + `"}}`,
  )
  store_save(tab, "\{")
  tab.reload()
  expect tab.is_visible(damage_notice) and tab.stored(:unsent, "sun-shell.unread") == "\{"
  tab.reload()
  expect not tab.is_visible(damage_notice) and tab.name_of(wedge(0)) == "Panel 1, open"
}

fn damage_save(tab: BrowserTab, is_heard: Bool = true) {
  save = stored_save(tab) else ""
  store_save(tab, save.first_bytes(save.size - 1), is_heard: is_heard)
}

test "an open tab's marks outlast a damaged save that another tab sets aside" {
  set_time_limit(3m)
  first = open_page()
  follow_hints(first, 3)
  first.click("Next shell")
  follow_hints(first, 4)
  damage_save(first, is_heard: each(true, false))

  second = open_page("/?star=sun&shell=1")
  expect second.is_visible(damage_notice)
  kept = dwarfs("0 solved, 2 begun", ["Shell 1 26 panels left", "Shell 2 21 panels left"])
  expect read_logbook(first) == kept
  for tab in [first, second] { tab.reload() }
  for tab in [first, second] { expect read_logbook(tab) == kept }
}

type Setback = damage | damage_over_older_save | save_of_nothing | earlier_save

test "an open tab puts back its marks, solves and hints, however the save lost them" {
  set_time_limit(5m)
  setback = each(Setback.damage, :damage_over_older_save, :save_of_nothing, :earlier_save)
  tab = open_blank_tab()
  if setback == :damage_over_older_save {
    tab.store(:local, "sun-shell", older_save([("dwarf-1", givens)]))
  }

  first = open_page()
  first.click(wedge(0))
  earlier = stored_save(first)
  first.click(wedge(9))
  first.click("Next shell")
  follow_hints(first, 1)
  finish_by_keys(first, 2)
  match setback {
    :damage | :damage_over_older_save => damage_save(first, is_heard: false)
    :save_of_nothing => store_save(first, json.encode(Progress()))
    :earlier_save => store_save(first, earlier)
  }

  second = open_page("/?star=dwarf&shell=2")
  expect first.is_enabled("Undo")
  first.close()
  second.reload()
  expect read_logbook(second)
    == dwarfs("1 solved, 1 begun", ["Shell 1 27 panels left", "Shell 2 Solved with 1 hint"])
  expect second.is_visible("Build another")
}

const lasting_areas = [TabStorageArea.local, :unsent]

fn texts_in(tab: BrowserTab) -> Map<(TabStorageArea, Text), Text?> {
  var texts = Map<(TabStorageArea, Text), Text?>()
  for area in lasting_areas {
    for key in tab.stored_keys(area) { texts[(area, key)] = tab.stored(area, key) }
  }

  texts
}

// Takes storage's texts back to what had reached the disk. Stet doesn't notice, so it's no help.
fn crash_to(tab: BrowserTab, on_disk: Map<(TabStorageArea, Text), Text?>, is_full: Bool) {
  tab.set_storage_full(false)
  for (area, key), _ in texts_in(tab) { tab.store(area, key, none, is_heard: false) }
  for (area, key), text in on_disk { tab.store(area, key, text, is_heard: false) }
  tab.set_storage_full(is_full)
  tab.reload()
  settle()
}

test "whatever a crash leaves in storage, and however full, all that was saved comes back" {
  set_time_limit(5m)
  tab = open_page()
  match each(none, some(Save.nothing), some(:older), some(:current)) {
    none => store_save(tab, "\{")
    some(:nothing) => {}
    some(:older) => store_marks(tab, :older, dwarf(1), "#" + givens[1..])
    some(:current) => tab.click(wedge(0))
  }

  on_disk = texts_in(tab)
  tab.click(wedge(9))
  tab.click("Next shell")
  follow_hints(tab, 1)
  finish_by_keys(tab, 2)
  kept = read_logbook(tab)
  expect kept.has("Shell 2 Solved with 1 hint") and kept[0] == "Red dwarf: 1 solved, 1 begun"

  // Saves that fail, and more crashes, don't cost what's waiting to come back.
  for is_full in [false, true, true] {
    crash_to(tab, on_disk, is_full)
    expect read_logbook(tab) == kept and tab.count(role(:alert)) == Int(is_full)
    if is_full { tab.click("Start over") }
  }

  tab.set_storage_full(false)
  tab.click("Undo")
  expect tab.count(role(:alert)) == 0
  expect stored_progress(tab).marks(dwarf(2)) == set_puzzle(:dwarf, 2).puzzle.solution
  tab.reload()
  expect read_logbook(tab) == kept
}

test "with no crash and no open tab, a damaged save still starts the shells afresh" {
  set_time_limit(2m)
  tab = open_page()
  tab.click(wedge(0))
  damage_save(tab, is_heard: false)
  for _ in 0..2 {
    tab.reload()
    settle()
    expect read_logbook(tab) == dwarfs("0 solved, 0 begun")
  }
}
