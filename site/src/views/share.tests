import test_tabs { css, role, wait }
import ../helpers { board, camera_of, link_a, notices, open_page, panel_named, status }

with test_tabs

const site = "https://page.test"

test "Copy link copies the plain address, and then the marks too" {
  tab = open_page()
  expect not tab.is_visible("Link copied.")
  tab.click("Copy link")
  expect tab.copied() == "{site}/?star=dwarf&shell=1"
  wait(6s)
  tab.right_click(panel_named(1))
  tab.click(panel_named(3))
  tab.click("Copy link")
  expect notices(tab) == ["Link copied."] and tab.copied() == site + link_a
  expect tab.address() == "/?star=dwarf&shell=1" and tab.count(role(:dialog)) == 0

  tab.click("Start over")
  tab.press("c")
  expect tab.copied() == "{site}/?star=dwarf&shell=1"
}

test "copying changes nothing, and the link has no hint, nor anything else from the address" {
  tab = open_page("/?star=dwarf&shell=1&from=mail#top")
  tab.press("h")
  (saved, hint) = (tab.stored(:unsent, "sun-shell"), status(tab))
  tab.press_in("Copy link", each("enter", "space", "c"))
  expect tab.copied() == "{site}/?star=dwarf&shell=1" and tab.is_focused("Copy link")
  expect tab.stored(:unsent, "sun-shell") == saved and status(tab) == hint
}

test "holding C copies once" {
  tab = open_page()
  tab.key_down("c")
  for _ in 0..3 { tab.key_repeat("c") }
  tab.key_up("c")
  expect notices(tab) == ["Link copied."]
}

test "the button is big enough for a finger, and covers no panel on any screen" {
  set_time_limit(2m)
  tab = open_page()
  for (width, height) in [(320, 568), (360, 640), (667, 375), (768, 500), (1056, 500)] {
    tab.resize(width, height)
    (button, globe) = (tab.bounding_box("Copy link"), tab.bounding_box(board(:globe)))
    expect button.height >= 44.0 and button.x + button.width <= F64(width)
    seen = camera_of(tab, :globe)
    across = button.x - globe.x - seen.middle.x
    down = button.y + button.height - globe.y - seen.middle.y
    expect (width, across * across + down * down > seen.radius * seen.radius) == (width, true)
  }

  tab.tap("Copy link")
  expect tab.copied() == "{site}/?star=dwarf&shell=1"
}
