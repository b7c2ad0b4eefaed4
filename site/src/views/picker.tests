import test_tabs { BrowserTab, css, open_blank_tab, wait }
import ../helpers {
  Build, board, camera_of, givens, open_page, painted_shell, settle, status, store_marks,
  store_save, wedge,
}
import ../progress { dwarf }

with test_tabs

test "each star has its own planets, and the address names the puzzle" {
  set_time_limit(2m)
  tab = open_page()
  expect tab.address() == "/?star=dwarf&shell=1" and tab.is_disabled("Previous shell")
  tab.click("Blue giant")
  tab.click("Next shell")
  settle()
  expect tab.address() == "/?star=giant&shell=2" and tab.count(css(".clue")) == 11

  // The last planet is one that the red dwarf doesn't have.
  tab.click(css("#clue-10"))
  tab.click("Red dwarf")
  settle()
  expect painted_shell(tab) == givens and tab.texts(css(".dial .title")) == ["Azure"]
  tab.click("Blue giant")
  expect tab.is_visible("Shell 2")
}

test "a link opens its puzzle, and so does the next visit" {
  set_time_limit(2m)
  tab = open_page("/?star=sun&shell=40")
  clues = tab.texts(css(".tally"))
  expect tab.is_visible("Shell 40") and clues.size == 16
  tab.visit(each("/", "/?star=comet&shell=0"))
  expect tab.is_visible("Shell 40") and tab.texts(css(".tally")) == clues
}

test "marks outlast a reload, and a look at another puzzle" {
  tab = open_page()
  tab.right_click(wedge(0))
  tab.reload()
  expect tab.name_of(wedge(0)) == "Panel 1, open"
  tab.click("Next shell")
  expect tab.is_disabled("Start over") and tab.is_disabled("Undo")
  tab.click("Previous shell")
  expect tab.name_of(wedge(0)) == "Panel 1, open"
}

test "two tabs on one puzzle build the same shell" {
  set_time_limit(2m)
  (left, right) = (open_page(), open_page())
  left.right_click(wedge(0))
  right.click(wedge(33))
  expect status(left) == "27 panels left to decide." and status(right) == status(left)
  expect left.is_disabled("Undo")
  right.click("Undo")
  expect left.name_of(wedge(0)) == "Panel 1, open" and status(left) == "28 panels left to decide."
}

test "a tab that hasn't heard of another's marks doesn't erase them" {
  tab = open_page()
  store_marks(tab, each(Build.all), dwarf(1), "o##" + givens[3..], is_heard: false)
  tab.click(wedge(33))
  expect status(tab) == "25 panels left to decide."
  tab.reload()
  expect status(tab) == "25 panels left to decide."
}

test "a tab that's on another puzzle leaves this one alone" {
  (left, right) = (open_page(), open_page("/?star=dwarf&shell=2"))
  left.right_click(wedge(0))
  right.click("Hint")
  right.click("Mark it")
  expect left.is_enabled("Undo")
  left.reload()
  expect left.name_of(wedge(0)) == "Panel 1, open"
}

test "an older build's save is carried on, and is left as it was in case of a rollback" {
  set_time_limit(2m)
  older = `{"last_star":"sun","numbers":{"sun":12},"shells":{"dwarf-1":"o` + givens[1..] + `"}}`
  tab = open_blank_tab()
  tab.set_frame_rate(10)
  tab.store(:local, "sun-shell", older)
  tab.visit("/")
  expect tab.address() == "/?star=sun&shell=12"
  tab.click("Next shell")
  tab.reload()
  tab.click("Red dwarf")
  expect tab.name_of(wedge(0)) == "Panel 1, open"
  tab.right_click(wedge(0))
  tab.reload()
  expect tab.name_of(wedge(0)) == "Panel 1, solid"
  expect tab.stored(:local, "sun-shell") == older
}

test "a save that's damaged gives a fresh puzzle" {
  tab = open_page()
  store_save(tab, each("\{", `{"shells": {"dwarf-1": "##o"}}`))
  tab.reload()
  expect tab.name_of(wedge(0)) == "Panel 1, undecided" and tab.is_disabled("Start over")
}

test "the game goes on when nothing can be saved" {
  tab = open_page()
  tab.set_storage_full(true)
  tab.click(wedge(0))
  tab.click(wedge(0))
  expect tab.name_of(wedge(0)) == "Panel 1, open"
}

test "a hint and a pointed panel don't follow the player to a smaller star" {
  set_time_limit(2m)
  tab = open_page("/?star=giant&shell=2")
  tab.click("Hint")
  wait(2s)

  // A finger's last panel stays picked out after it's lifted.
  middle = camera_of(tab, :globe).middle
  tab.finger_down(board(:globe), middle.x + 120.0, middle.y)
  tab.finger_up()
  expect tab.count(css(".crossed")) > 0 and tab.count(css("p.hint")) == 1
  expect status(tab).starts_with("That panel is bolted")
  tab.tap("Red dwarf")
  settle()
  expect tab.count(css(".crossed")) == 0 and tab.count(css("p.hint")) == 0
  expect status(tab).starts_with("Choose a planet")
}

test "a hint is withdrawn when another tab changes the shell" {
  (left, right) = (open_page(), open_page())
  left.click("Hint")
  right.click(wedge(33))
  expect left.is_visible("Hint") and not left.is_visible("Mark it")
}
