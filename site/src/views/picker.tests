import test_tabs { css, wait }
import ../helpers { board, camera_of, givens, notices, open_page, painted_shell, settle, status }

with test_tabs

test "each star has its own planets, and the address names the puzzle" {
  set_time_limit(2m)
  tab = open_page()
  expect tab.address() == "/?star=dwarf&shell=1" and tab.is_disabled("Previous shell")
  tab.click("Blue giant")
  tab.click("Next shell")
  settle()
  expect tab.address() == "/?star=giant&shell=2" and tab.count(css(".clue")) == 11

  // The last planet is one that the red dwarf doesn't have.
  tab.click(css("#clue-10"))
  tab.click("Red dwarf")
  settle()
  expect painted_shell(tab) == givens and tab.texts(css(".dial .title")) == ["Azure"]
  tab.click("Blue giant")
  expect tab.is_visible("Shell 2")
}

test "a link opens its puzzle, and so does the next visit" {
  set_time_limit(2m)
  tab = open_page("/?star=sun&shell=40")
  clues = tab.texts(css(".tally"))
  expect tab.is_visible("Shell 40") and clues.size == 16
  tab.visit(each("/", "/?star=comet&shell=0"))
  expect tab.is_visible("Shell 40") and tab.texts(css(".tally")) == clues
}

test "a hint and a pointed panel don't follow the player to a smaller star" {
  set_time_limit(2m)
  tab = open_page("/?star=giant&shell=2")
  tab.click("Hint")
  wait(2s)

  // A finger's last panel stays picked out after it's lifted.
  middle = camera_of(tab, :globe).middle
  tab.finger_down(board(:globe), middle.x + 120.0, middle.y)
  tab.finger_up()
  expect tab.count(css(".crossed")) > 0 and tab.count(css("p.hint")) == 1
  expect status(tab).starts_with("That panel is bolted")
  tab.tap("Red dwarf")
  settle()
  expect tab.count(css(".crossed")) == 0 and tab.count(css("p.hint")) == 0
  expect status(tab).starts_with("Choose a planet")
}

test "an address that names only a star or only a shell opens the last shell, with no notice" {
  set_time_limit(2m)
  tab = open_page()
  for address in ["/?star=sun&shell=7", "/?star=giant", "/?shell=3"] {
    tab.visit(address)
    expect tab.address() == "/?star=sun&shell=7" and notices(tab).is_empty()
  }
}
