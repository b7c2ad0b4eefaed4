import test_tabs
import ../helpers { open_page }

with test_tabs

fn address_of(star: Star, number: Int) -> Text { "/?star={star.name}&shell={number}" }

test "whichever tab opened them, each star goes back to its last shell, and so does the page" {
  set_time_limit(2m)
  (first, second) = (open_page(address_of(:sun, 4)), open_page(address_of(:dwarf, 6)))
  first.click("Next shell")
  second.click("Next shell")
  first.visit("/")
  expect first.address() == address_of(:dwarf, 7)
  second.click("Yellow sun")
  first.visit("/")
  expect second.address() == address_of(:sun, 5) and first.address() == second.address()
  first.click("Blue giant")
  expect first.address() == address_of(:giant, 1)
}

test "a visit that couldn't be saved is remembered in the tab, and saved by a move that has room" {
  set_time_limit(2m)
  tab = open_page()
  tab.set_storage_full(true)
  for button in ["Next shell", "Yellow sun", "Red dwarf"] { tab.click(button) }
  expect tab.address() == address_of(:dwarf, 2)
  tab.set_storage_full(false)
  tab.click("Hint")
  tab.visit("/")
  expect tab.address() == address_of(:dwarf, 2)
}
