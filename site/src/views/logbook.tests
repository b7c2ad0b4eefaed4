import test_tabs { BrowserTab, TabStorageArea, becomes_true, css, role, wait }
import ../helpers {
  dwarfs, finish_by_keys, follow_hints, has_tick, logbook_lines, open_older_save, open_page,
  press_twice, read_logbook, settle, status, store_save, verdict, wedge,
}
import ../progress { older_save }
import ../rules/marks { spell }
import ../setter { set_puzzle }

with test_tabs

fn row(number: Int, star: Star = :dwarf) -> Text {
  css(".logbook .star-{star.name} .shell-row > span", text: "Shell {number}")
}

test "each star lists its begun shells and then its solved ones, and choosing one opens it" {
  set_time_limit(3m)
  tab = open_page()
  for panel in [9, 33] { tab.click(wedge(panel)) }
  for button in ["Next shell", "Next shell", "Previous shell"] { tab.click(button) }
  finish_by_keys(tab, 2)
  tab.click("Yellow sun")
  follow_hints(tab, 1)
  tab.click("Logbook")
  expect logbook_lines(tab) == [
    "Red dwarf: 1 solved, 1 begun", "Shell 1 27 panels left", "Shell 2 Solved without hints",
    "Yellow sun: 0 solved, 1 begun", "Shell 1 55 panels left", "Blue giant: 0 solved, 0 begun",
  ]

  tab.click(row(1))
  expect tab.count(role(:dialog)) == 0 and tab.address() == "/?star=dwarf&shell=1"
  finish_by_keys(tab)
  tab.click("Build another")
  expect tab.address() == "/?star=dwarf&shell=3"
  tab.click("Previous shell")
  expect verdict(tab) == "Solved without hints"
}

test "Undo, Start over and a reload take back no hint and no solve, and later hints don't count" {
  set_time_limit(3m)
  tab = open_page()
  follow_hints(tab, 1)
  tab.click("Undo")
  tab.reload()
  tab.press("h")
  finish_by_keys(tab)
  expect verdict(tab) == "Solved with 2 hints"

  tab.click("Start over")
  follow_hints(tab, 1)
  tab.reload()
  expect status(tab) == "28 panels left to decide." and has_tick(tab)
  expect read_logbook(tab) == dwarfs("1 solved, 0 begun", ["Shell 1 Solved with 2 hints"])
}

test "a hint about a mistake counts, and a shell that's full but wrong is only begun" {
  set_time_limit(3m)
  tab = open_page()
  tab.click(wedge(0))
  follow_hints(tab, 1)
  expect read_logbook(tab) == dwarfs("0 solved, 0 begun")

  finish_by_keys(tab, leave_out: [0])
  expect read_logbook(tab) == dwarfs("0 solved, 1 begun", ["Shell 1 1 panel left"])
  tab.click(css("#clue-0"))
  tab.click(wedge(0))
  expect read_logbook(tab) == dwarfs("0 solved, 1 begun", ["Shell 1 0 panels left"])
  tab.click(wedge(0))
  expect read_logbook(tab) == dwarfs("1 solved, 0 begun", ["Shell 1 Solved with 1 hint"])
}

test "two tabs' hints add up, and an open logbook follows the other tab" {
  set_time_limit(3m)
  (first, second) = (open_page(), open_page())
  for tab in [first, second] { tab.press("h") }
  second.press("l")
  finish_by_keys(first)
  expect logbook_lines(second) == dwarfs("1 solved, 0 begun", ["Shell 1 Solved with 2 hints"])
  expect read_logbook(first) == logbook_lines(second)
}

test "a solve that couldn't be saved is kept, even where another tab's marks win" {
  set_time_limit(3m)
  first = open_page()
  first.set_storage_full(true)
  finish_by_keys(first)
  first.set_storage_full(false)
  open_page().click(wedge(9))

  first.click("Next shell")
  first.reload()
  first.click("Logbook")
  expect logbook_lines(first) == dwarfs("1 solved, 0 begun", ["Shell 1 Solved without hints"])
  first.click(row(1))
  expect status(first) == "28 panels left to decide." and first.count(wedge(9, ".mark-solid")) == 1
}

test "L opens the logbook, no key plays until it's closed, and Enter chooses a row" {
  set_time_limit(2m)
  tab = open_page()
  tab.click(wedge(9))
  tab.press("l")
  for key in ["h", "n", "ctrl+z", "?"] { tab.press(key) }
  tab.press("escape")
  expect tab.count(role(:dialog)) == 0 and tab.is_focused(wedge(9))
  expect status(tab) == "28 panels left to decide." and tab.texts(css(".dial .title")) == ["Azure"]

  // The focus is on a panel that the red dwarf doesn't have.
  tab.click("Blue giant")
  tab.press_in(wedge(set_puzzle(:giant, 1).orbits[0].panels.max() else 0), "l")
  tab.press_in(css(".shell-row"), "enter")
  settle()
  expect tab.address() == "/?star=dwarf&shell=1" and status(tab) == "28 panels left to decide."
}

test "no key plays once another tab has taken away the row that had the focus" {
  set_time_limit(2m)
  (first, second) = (open_page(), open_page())
  second.click(wedge(9))
  first.press("l")
  first.focus(css(".shell-row"))
  second.click("Undo")
  first.press("h")
  expect logbook_lines(first) == dwarfs("0 solved, 0 begun")
  first.click("Close")
  expect first.is_visible("Hint") and not first.is_visible("Mark it")
}

test "an older save's shells are listed, and read just Solved whenever they're finished" {
  set_time_limit(4m)
  tab = open_older_save(
    `{"last_star": "dwarf", "numbers": {"dwarf": 1}, "shells": {`
      + `"dwarf-1": "o##oo#oooooo##o##o##o####o##o#o#o#o#oooo##", `
      + `"dwarf-2": "#o.o.oo.#.o..oo.o#....o.......oo.#..#...#o", "dwarf-3": "###"}}`,
    area: each(TabStorageArea.unsent, :local),
  )
  tab.click("Start over")
  tab.reload()
  tab.click("Logbook")
  expected = dwarfs("1 solved, 1 begun", ["Shell 2 24 panels left", "Shell 1 Solved"])
  expect becomes_true(1s, () => logbook_lines(tab) == expected)

  tab.click(row(2))
  finish_by_keys(tab, 2)
  expect verdict(tab) == "Solved"
  expect read_logbook(tab) == dwarfs("2 solved, 0 begun", ["Shell 1 Solved", "Shell 2 Solved"])
}

fn go_to_shell(tab: BrowserTab, typed: Str) {
  tab.type("Go to shell", typed)
  tab.press_in("Go to shell", "enter")
}

test "Go to shell opens a number from 1 to 999,999, and refuses anything else" {
  set_time_limit(3m)
  tab = open_page()
  tab.click("Logbook")
  expect tab.count(role(:alert)) == 0
  for typed in ["0", "1000000", "2.5", "h", ""] {
    go_to_shell(tab, typed)
    expect tab.texts(role(:alert)) == ["Enter a number from 1 to 999,999."]
    expect tab.address() == "/?star=dwarf&shell=1" and tab.count(css("p.hint")) == 0
  }

  go_to_shell(tab, "500")
  expect tab.count(role(:dialog)) == 0 and tab.address() == "/?star=dwarf&shell=500"
  tab.press("l")
  go_to_shell(tab, "999,999")
  finish_by_keys(tab, 999_999)
  expect verdict(tab) == "Solved without hints" and not tab.is_visible("Build another")
}

test "Go to shell keeps to the current star, and closes the logbook even on the same shell" {
  set_time_limit(2m)
  tab = open_page("/?star=sun&shell=1")
  for _ in 0..2 {
    tab.click("Logbook")
    tab.type("Go to shell", "7")
    tab.click("Go")
    expect tab.count(role(:dialog)) == 0 and tab.address() == "/?star=sun&shell=7"
  }
}

test "Build another isn't offered once every higher shell is solved" {
  set_time_limit(2m)
  shells = [999_998, 999_999].map(number => {
    ("dwarf-{number}", spell(set_puzzle(:dwarf, number).puzzle.solution))
  })

  tab = open_older_save(older_save([shells[0]]))
  tab.visit("/?star=dwarf&shell=999998")
  expect tab.is_visible("Build another")
  store_save(tab, older_save(shells))
  expect verdict(tab) == "Solved" and not tab.is_visible("Build another")
  expect tab.is_enabled("Next shell")
}

test "a double click or tap on a row opens its shell, and does nothing more" {
  set_time_limit(5m)
  (width, height, gap, is_touch) = each((1280, 800, 150ms, false), (390, 664, 450ms, true))
  tab = open_page()
  tab.set_frame_rate(4)
  for _ in 1..=9 {
    follow_hints(tab, 1)
    tab.click("Next shell")
  }

  left = [28, 24, 25, 33, 28, 25, 30, 29, 26]
  rows =
    dwarfs("0 solved, 9 begun", List.filled_by(9, at => "Shell {at + 1} {left[at]} panels left"))
  tab.resize(width, height)
  for number in 1..=9 {
    tab.click("Yellow sun")
    tab.click("Logbook")
    expect logbook_lines(tab) == rows
    tab.focus(css(".shell-row", showing: "Shell {number}"))
    settle()
    press_twice(tab, css(".shell-row", showing: "Shell {number}"), gap, is_touch: is_touch)
    expect tab.address() == "/?star=dwarf&shell={number}" and tab.is_disabled("Undo")
    expect tab.count(css("p.hint, dialog")) == 0
    wait(1s)
  }

  expect read_logbook(tab) == rows
}

test "a click on a row's place a second later marks the panel that's there" {
  tab = open_page()
  tab.click(wedge(0))
  tab.click("Logbook")
  settle()
  press_twice(tab, css(".shell-row"), 1s, is_touch: each(false, true))
  expect status(tab) == "27 panels left to decide."
}
