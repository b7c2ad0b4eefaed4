// A save that can't be read is set aside, and open tabs put back what a save has lost.
import json
import test_tabs { BrowserTab, TabStorageArea, css, open_blank_tab, wait }
import ../helpers {
  dwarfs, finish_by_keys, follow_hints, givens, open_page, read_logbook, settle, status, store_save,
  stored_marks, stored_save, wedge,
}
import ../progress { Progress, older_save }

with test_tabs

const damage_notice = "Your saved marks couldn't be read, so the shells start afresh."

fn damage_notices(tab: BrowserTab) -> Int { tab.count(css(".toast", showing: damage_notice)) }

test "a save that can't be read is reported until that's dismissed, and not on the next visit" {
  set_time_limit(2m)
  damaged = `{"shells": {"dwarf-2": 7}}`
  tab = open_page()
  store_save(tab, damaged)
  tab.reload()
  expect tab.is_visible(damage_notice)
  tab.click(wedge(9))
  tab.set_frame_rate(1)
  wait(1m)
  expect tab.is_visible(damage_notice) and status(tab) == "28 panels left to decide."

  tab.click("Dismiss")
  tab.click(wedge(0))
  expect not tab.is_visible(damage_notice)
  tab.reload()
  expect tab.name_of(wedge(0)) == "Panel 1, solid" and not tab.is_visible(damage_notice)
  expect tab.stored(:unsent, "sun-shell.unread") == damaged
}

const unreadable_saves: [Str] = [
  "",
  "\{",
  "[]",
  `{"shells": {"dwarf-2": 7}}`,
  `{"last_star": "comet"}`,
  `{"numbers": {"sun": 0}}`,
]

// Marks that don't fit their puzzle are ignored, but the rest of that save still opens.
const readable_saves: [Str] = ["\{}", `{"shells": {"dwarf-1": "##o"}}`, `{"newer_field": 1}`]

// Each of these saves gives a fresh puzzle, whether or not it can be read.
test "the notice shows on just the visit that sets a save aside, wherever that was kept" {
  set_time_limit(4m)
  area = each(TabStorageArea.unsent, :local)
  tab = open_page()
  expect not tab.is_visible(damage_notice)
  for text in unreadable_saves.list() + readable_saves {
    is_unreadable = unreadable_saves.has(text)
    for key in tab.stored_keys(:unsent) { tab.store(:unsent, key, none) }
    tab.store(area, "sun-shell", text)
    tab.reload()
    expect (text, damage_notices(tab)) == (text, Int(is_unreadable))
    expect (text, tab.name_of(wedge(0))) == (text, "Panel 1, undecided")
    expect tab.is_disabled("Start over")
    aside = if area == :local { "sun-shell" } else { "sun-shell.unread" }
    if is_unreadable { expect tab.stored(area, aside) == text }
    tab.reload()
    expect (text, damage_notices(tab)) == (text, 0)
  }
}

test "a save that's damaged during a visit is reported by the move that sets it aside" {
  set_time_limit(2m)
  tab = open_page()
  store_save(tab, "\{", is_heard: each(true, false))
  tab.click(wedge(0))
  expect tab.is_visible(damage_notice) and tab.stored(:unsent, "sun-shell.unread") == "\{"
  expect stored_marks(tab) == "#" + givens[1..]
}

test "with no room to set a damaged save aside, it's reported once, and kept until there is" {
  set_time_limit(2m)
  tab = open_page()
  store_save(tab, "\{")
  tab.set_storage_full(true)
  tab.reload()
  for _ in 0..2 { tab.click(wedge(0)) }
  expect damage_notices(tab) == 1 and stored_save(tab) == "\{"
  tab.set_storage_full(false)
  tab.click(wedge(0))
  expect damage_notices(tab) == 1 and tab.stored(:unsent, "sun-shell.unread") == "\{"
}

test "a damaged save is set aside at once, even if an older build's save stands in for it" {
  set_time_limit(2m)
  tab = open_page()
  tab.store(
    :local,
    "sun-shell",
    `{"numbers":{"dwarf":1},"shells":{"dwarf-1":"o` + givens[1..] + `"}}`,
  )
  store_save(tab, "\{")
  tab.reload()
  expect tab.is_visible(damage_notice) and tab.stored(:unsent, "sun-shell.unread") == "\{"
  tab.reload()
  expect not tab.is_visible(damage_notice) and tab.name_of(wedge(0)) == "Panel 1, open"
}

fn damage_save(tab: BrowserTab, is_heard: Bool = true) {
  save = stored_save(tab) else ""
  store_save(tab, save.first_bytes(save.size - 1), is_heard: is_heard)
}

test "an open tab's marks outlast a damaged save that another tab sets aside" {
  set_time_limit(3m)
  first = open_page()
  follow_hints(first, 3)
  first.click("Next shell")
  follow_hints(first, 4)
  damage_save(first, is_heard: each(true, false))

  second = open_page("/?star=sun&shell=1")
  expect second.is_visible(damage_notice)
  kept = dwarfs("0 solved, 2 begun", ["Shell 1 26 panels left", "Shell 2 21 panels left"])
  expect read_logbook(first) == kept
  for tab in [first, second] { tab.reload() }
  for tab in [first, second] { expect read_logbook(tab) == kept }
}

type Setback = damage | damage_over_older_save | save_of_nothing | earlier_save

test "an open tab puts back its marks, solves and hints, however the save lost them" {
  set_time_limit(5m)
  setback = each(Setback.damage, :damage_over_older_save, :save_of_nothing, :earlier_save)
  tab = open_blank_tab()
  if setback == :damage_over_older_save {
    tab.store(:local, "sun-shell", older_save([("dwarf-1", givens)]))
  }

  first = open_page()
  first.click(wedge(0))
  earlier = stored_save(first)
  first.click(wedge(9))
  first.click("Next shell")
  follow_hints(first, 1)
  finish_by_keys(first, 2)
  match setback {
    :damage | :damage_over_older_save => damage_save(first, is_heard: false)
    :save_of_nothing => store_save(first, json.encode(Progress()))
    :earlier_save => store_save(first, earlier)
  }

  second = open_page("/?star=dwarf&shell=2")
  expect first.is_enabled("Undo")
  first.close()
  second.reload()
  expect read_logbook(second)
    == dwarfs("1 solved, 1 begun", ["Shell 1 27 panels left", "Shell 2 Solved with 1 hint"])
  expect second.is_visible("Build another")
}

test "with no crash and no open tab, a damaged save still starts the shells afresh" {
  set_time_limit(2m)
  tab = open_page()
  tab.click(wedge(0))
  damage_save(tab, is_heard: false)
  for _ in 0..2 {
    tab.reload()
    settle()
    expect read_logbook(tab) == dwarfs("0 solved, 0 begun")
  }
}
