import test_tabs { BrowserTab, css, role, wait }
import ../choice { Choice, dwarf }
import ../helpers {
  Build, board, camera_of, dwarfs, finish_by_keys, follow_hints, givens, has_tick, link_a, notices,
  open_page, painted_shell, panel_named, press_at, read_logbook, settle, solution, status,
  store_marks, store_save, stored_progress, stored_save, verdict,
}
import ../setter { set_puzzle }

with test_tabs

const site = "https://page.test"

test "Copy link copies the plain address, and then the marks too" {
  tab = open_page()
  expect not tab.is_visible("Link copied.")
  tab.click("Copy link")
  expect tab.copied() == "{site}/?star=dwarf&shell=1"
  wait(6s)
  tab.right_click(panel_named(1))
  tab.click(panel_named(3))
  tab.click("Copy link")
  expect notices(tab) == ["Link copied."] and tab.copied() == site + link_a
  expect tab.address() == "/?star=dwarf&shell=1" and tab.count(role(:dialog)) == 0

  tab.click("Start over")
  tab.press("c")
  expect tab.copied() == "{site}/?star=dwarf&shell=1"
}

test "copying changes nothing, and the link has no hint, nor anything else from the address" {
  tab = open_page("/?star=dwarf&shell=1&from=mail#top")
  tab.press("h")
  (saved, hint) = (stored_save(tab), status(tab))
  tab.press_in("Copy link", each("enter", "space", "c"))
  expect tab.copied() == "{site}/?star=dwarf&shell=1" and tab.is_focused("Copy link")
  expect stored_save(tab) == saved and status(tab) == hint
}

test "holding C copies once" {
  tab = open_page()
  tab.key_down("c")
  for _ in 0..3 { tab.key_repeat("c") }
  tab.key_up("c")
  expect notices(tab) == ["Link copied."]
}

test "the button is big enough for a finger, and covers no panel on any screen" {
  set_time_limit(2m)
  tab = open_page()
  for (width, height) in [(320, 568), (360, 640), (667, 375), (768, 500), (1056, 500)] {
    tab.resize(width, height)
    (button, globe) = (tab.bounding_box("Copy link"), tab.bounding_box(board(:globe)))
    expect button.height >= 44.0 and button.x + button.width <= F64(width)
    seen = camera_of(tab, :globe)
    across = button.x - globe.x - seen.middle.x
    down = button.y + button.height - globe.y - seen.middle.y
    expect (width, across * across + down * down > seen.radius * seen.radius) == (width, true)
  }

  tab.tap("Copy link")
  expect tab.copied() == "{site}/?star=dwarf&shell=1"
}

const plain = "/?star=dwarf&shell=1"
const misfit = "The marks in that link don't fit this shell."

fn first_panels(tab: BrowserTab) -> List<Text> {
  [1, 2, 3].map(number => Text(tab.name_of(panel_named(number)).cut_text(", crossed").0))
}

test "a link opens with its marks, which are saved, and a reload keeps later moves" {
  tab = open_page(link_a)
  for _ in 0..2 {
    expect first_panels(tab) == ["Panel 1, open", "Panel 2, undecided", "Panel 3, solid"]
    expect status(tab) == "27 panels left to decide." and tab.address() == plain
    expect notices(tab).is_empty()
    tab.reload()
  }

  tab.right_click(panel_named(2))
  tab.reload()
  expect status(tab) == "26 panels left to decide."
}

test "a link's wrong marks come too" {
  tab = open_page("{plain}&marks=suuuuuuuouuusuusuuuuousuuusuosusououuuousu")
  expect tab.name_of(panel_named(1)) == "Panel 1, solid"
  expect status(tab) == "28 panels left to decide."
  tab.press("h")
  expect status(tab) == "This panel is marked wrongly."
  expect tab.name_of(css(".hinted")) == "Panel 1, solid"
}

test "a link changes no shell but its own" {
  tab = open_page()
  tab.click(panel_named(1))
  tab.visit("/?star=dwarf&shell=2&marks=sououoousuouuoouosuuuuouuuuuuuoousuusuuuso")
  expect read_logbook(tab)
    == dwarfs("0 solved, 2 begun", ["Shell 1 28 panels left", "Shell 2 24 panels left"])
  tab.click("Previous shell")
  expect status(tab) == "28 panels left to decide." and notices(tab).is_empty()
}

test "marks that don't fit are reported, and the shell opens as its plain link would" {
  set_time_limit(3m)
  links = [
    link_a.first_bytes(link_a.size - 1),
    "{link_a}u",
    link_a.replace("marks=o", "marks=x"),
    "{plain}&marks=ouuuuuuuouuusuusuuuuosouuusuosusououuuousu",
    "{plain}&marks=",
    link_a.replace("marks=o", "marks=%ff"),
  ]

  tab = open_page()
  for link in links {
    tab.visit(link)
    expect (link, notices(tab)) == (link, [misfit])
    expect tab.is_disabled("Start over") and tab.address() == plain
    expect read_logbook(tab) == dwarfs("0 solved, 0 begun")
  }

  expect painted_shell(tab) == givens
  tab.click(panel_named(1))
  tab.visit(links[0])
  expect notices(tab) == [misfit] and status(tab) == "28 panels left to decide."
}

test "marks are ignored unless the address names both a star and a shell" {
  set_time_limit(2m)
  (part, instead) = each(("&shell=1", ""), ("star=dwarf&", ""), ("shell=1", "shell=0"))
  tab = open_page(link_a.replace(part, instead))
  expect tab.address() == plain and tab.is_disabled("Start over") and notices(tab).is_empty()
}

test "a blue giant's link, copied from the keyboard, opens the same in another browser" {
  set_time_limit(4m)
  tab = open_page("/?star=giant&shell=1")
  follow_hints(tab, 3)
  tab.press("c")
  link = tab.copied() else ""
  expect link.cut_text("&marks=").1?.size == 162

  other = open_page(link.replace(site, ""), browser: "other")
  expect status(other) == "90 panels left to decide."
  giant = Choice { star: :giant, number: 1 }
  marks = stored_progress(tab).marks(giant)
  expect stored_progress(other).marks(giant) == marks and marks.size == 162
  expect other.texts(css(".tally")) == tab.texts(css(".tally"))
}

test "Undo brings back the marks that the shell had when I agreed to the link" {
  set_time_limit(2m)
  tab = open_page()
  tab.click(panel_named(1))
  tab.visit(link_a)
  store_marks(tab, each(Build.all), dwarf(1), "##" + givens[2..], is_heard: each(true, false))
  tab.click("Use the link's")
  expect first_panels(tab) == ["Panel 1, open", "Panel 2, undecided", "Panel 3, solid"]
  expect notices(tab).is_empty()
  wait(1s)
  tab.click("Undo")
  tab.reload()
  expect painted_shell(tab) == "##" + givens[2..]
}

test "a link that only adds marks has no question, and another tab on that shell follows it" {
  set_time_limit(2m)
  tab = open_page()
  tab.right_click(panel_named(1))
  linked = open_page(link_a)
  expect not linked.is_visible(question) and linked.address() == plain
  expect notices(linked).is_empty() and status(tab) == "27 panels left to decide."
}

test "a link's marks that couldn't be saved are saved by the next move that has room" {
  tab = open_page()
  tab.click(panel_named(2))
  tab.set_storage_full(true)
  tab.visit(link_a)
  tab.click("Use the link's")
  expect status(tab) == "27 panels left to decide." and tab.count(role(:alert)) == 1
  tab.set_storage_full(false)
  tab.right_click(panel_named(2))
  tab.reload()
  expect first_panels(tab) == ["Panel 1, open", "Panel 2, open", "Panel 3, solid"]
}

test "a shell that had a hint in another browser doesn't read as solved without any" {
  set_time_limit(3m)
  phone = open_page(browser: "phone")
  follow_hints(phone, 1)
  phone.press("c")
  tab = open_page((phone.copied() else "").replace(site, ""))
  finish_by_keys(tab)
  expect verdict(tab) == "Solved"
  expect read_logbook(tab) == dwarfs("1 solved, 0 begun", ["Shell 1 Solved"])
}

test "a link that changes nothing, or comes after the solve, leaves the verdict as it was" {
  set_time_limit(3m)
  tab = open_page()
  tab.right_click(panel_named(1))
  tab.click(panel_named(3))
  tab.visit(link_a)
  finish_by_keys(tab)
  tab.visit(link_a)
  tab.click("Use the link's")
  expect status(tab) == "27 panels left to decide." and has_tick(tab)
  expect read_logbook(tab) == dwarfs("1 solved, 0 begun", ["Shell 1 Solved without hints"])
}

test "a finished link shows its shell, which isn't solved until the player finishes it" {
  set_time_limit(3m)
  tab = open_page("{plain}&marks={solution.replace("#", "s")}")
  for buttons in ["", "Undo,Redo", "Start over,Undo"] {
    for button in buttons.split(',') {
      if button != "" { tab.click(button) }
    }

    expect verdict(tab) == "From a link, so not counted" and not has_tick(tab)
  }

  tab.reload()
  expect read_logbook(tab) == dwarfs("0 solved, 1 begun", ["Shell 1 0 panels left"])
  tab.click("Start over")
  finish_by_keys(tab)
  expect verdict(tab) == "Solved" and has_tick(tab)
}

const question = "This link would replace your marks on this shell."
const two_left = "2 panels left to decide."

// Marks all of the first shell rightly, but for Azure's Panels 1 and 2.
fn nearly_finish() -> BrowserTab {
  tab = open_page()
  finish_by_keys(tab, leave_out: set_puzzle(:dwarf, 1).puzzle.plan.bands[0].panels[..2])
  tab
}

test "a link that would replace my marks changes nothing until I answer, and Escape keeps mine" {
  set_time_limit(3m)
  first = nearly_finish()
  save = stored_save(first)
  tab = open_page(link_a)
  for _ in 0..2 {
    expect tab.is_visible(question) and tab.is_focused("Keep mine") and tab.address() == link_a
    for key in ["h", "n", "l", "ctrl+z"] { tab.press(key) }
    expect status(tab) == two_left and status(first) == two_left
    expect tab.texts(css(".dial .title")) == ["Azure"] and tab.count(css("dialog")) == 1
    tab.reload()
  }

  tab.press("escape")
  expect status(tab) == two_left and tab.address() == plain and not tab.is_visible(question)
  expect stored_save(tab) == save
  for number in [1, 2] { tab.right_click(panel_named(number)) }
  expect verdict(tab) == "Solved without hints"
}

test "on a small phone the question is in view, and using the link's marks is one move" {
  set_time_limit(3m)
  first = nearly_finish()
  tab = open_page()
  tab.resize(360, 640)
  tab.visit(link_a)
  settle()
  for target in [css("dialog"), "Keep mine", "Use the link's"] {
    box = tab.bounding_box(target)
    expect box.x >= 0.0 and box.x + box.width <= 360.0
    expect box.y >= 0.0 and box.y + box.height <= 640.0
  }

  tab.click("Use the link's")
  expect status(tab) == "27 panels left to decide." and status(first) == status(tab)
  expect notices(tab).is_empty() and tab.address() == plain
  wait(1s)
  tab.click("Undo")
  expect status(tab) == two_left
  tab.click("Redo")
  tab.visit(link_a)
  expect status(tab) == "27 panels left to decide." and not tab.is_visible(question)
}

test "after Keep mine, the shell and the logbook have the mark that the link would have changed" {
  tab = open_page()
  tab.click(panel_named(1))
  tab.visit(link_a)
  tab.click("Keep mine")
  expect first_panels(tab) == ["Panel 1, solid", "Panel 2, undecided", "Panel 3, undecided"]
  expect read_logbook(tab) == dwarfs("0 solved, 1 begun", ["Shell 1 28 panels left"])
}

test "a link doesn't replace a mark that's waiting for room in another tab" {
  set_time_limit(2m)
  tab = open_page()
  tab.set_storage_full(true)
  tab.click(panel_named(1))
  tab.set_storage_full(false)
  linked = open_page(link_a)
  expect first_panels(tab) == ["Panel 1, solid", "Panel 2, undecided", "Panel 3, undecided"]
  tab.click(panel_named(2))
  expect first_panels(linked) == ["Panel 1, solid", "Panel 2, solid", "Panel 3, undecided"]
}

test "a link that finds the save damaged asks about the marks that an open tab still has" {
  set_time_limit(2m)
  tab = open_page()
  tab.click(panel_named(1))
  store_save(tab, "\{")
  linked = open_page(link_a)
  wait(1s)
  expect linked.is_visible(question)
  for it in [tab, linked] { expect status(it) == "28 panels left to decide." }
}

test "a click outside the question doesn't answer it, and Keep mine leaves a solved shell alone" {
  set_time_limit(3m)
  tab = open_page()
  tab.resize(1280, 800)
  follow_hints(tab, 29)
  tab.visit(link_a)
  settle()
  (box, globe) = (tab.bounding_box(css("dialog")), tab.bounding_box(board(:globe)))
  (x, y) = (globe.x + globe.width / 2.0 - box.x, globe.y + globe.height / 2.0 - box.y)
  expect tab.is_visible(question) and not (0.0 <= x <= box.width and 0.0 <= y <= box.height)
  press_at(tab, css("dialog"), x, y)
  wait(1s)
  expect tab.is_visible(question)
  tab.click("Keep mine")
  expect verdict(tab) == "Solved with 29 hints" and tab.is_disabled("Undo")
  expect tab.address() == plain
}

test "a link that has only the bolted panels asks too, and then counts as a link" {
  set_time_limit(3m)
  tab = open_page()
  tab.click(panel_named(1))
  tab.visit("{plain}&marks=uuuuuuuuouuusuusuuuuousuuusuosusououuuousu")
  expect tab.is_visible(question)
  tab.click("Use the link's")
  wait(1s)
  expect tab.is_disabled("Start over") and tab.is_enabled("Undo")
  expect read_logbook(tab) == dwarfs("0 solved, 0 begun")
  finish_by_keys(tab)
  expect verdict(tab) == "Solved"
}

test "when two tabs ask about one link, each answers for itself and follows the other's marks" {
  set_time_limit(3m)
  first = open_page()
  first.click(panel_named(1))
  (second, third) = (open_page(link_a), open_page(link_a))
  second.click("Use the link's")
  expect third.is_visible(question) and status(third) == "27 panels left to decide."
  third.click("Keep mine")
  wait(1s)
  tabs = [first, second, third]
  for tab in tabs { expect status(tab) == "27 panels left to decide." }
  expect tabs.map(tab => tab.is_enabled("Undo")) == [false, true, false]
  second.click("Undo")
  for tab in tabs {
    expect status(tab) == "28 panels left to decide." and first_panels(tab)[0] == "Panel 1, solid"
  }
}

// The damaged save keeps the link waiting for half a second.
test "the question can open over another dialog, which is still there after the answer" {
  set_time_limit(2m)
  tab = open_page()
  tab.click(panel_named(1))
  store_save(tab, "\{")
  linked = open_page(link_a)
  linked.press(each("l", "?"))
  expect linked.count(css("dialog")) == 1 and not linked.is_visible(question)
  wait(1s)
  expect linked.count(css("dialog")) == 2
  linked.click("Keep mine")
  expect linked.count(css("dialog")) == 1 and not linked.is_visible(question)
}
