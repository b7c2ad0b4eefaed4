import test_tabs { BrowserTab, css, wait }
import ./choice { dwarf }
import ./helpers {
  board, camera_of, click_panel, givens, lens_for, link_a, open_page, painted_mark, painted_shell,
  press_twice, settle, status, store_marks, stored_save, wedge,
}
import ./rules/marks { Mark, spell }
import ./setter { set_puzzle }
import ./space/camera { first_turn, spun }

with test_tabs

test "between them, the globe and the map show each panel as it was given" {
  set_time_limit(2m)
  expect painted_shell(open_page()) == givens
}

test "a click on the globe or the map makes a panel solid, then open, then undecided" {
  set_time_limit(2m)
  tab = open_page()
  expect lens_for(9) != lens_for(2)
  for panel in [Size(9), 2] {
    for mark in [Mark.solid, :open, :undecided] {
      click_panel(tab, panel)
      settle()
      expect painted_mark(tab, panel) == mark
    }
  }
}

test "a click on a bolted panel, or on the sky, changes nothing" {
  set_time_limit(2m)
  tab = open_page()
  click_panel(tab, 8)
  click_panel(tab, 12)
  tab.point_at(board(:globe), 5.0, 5.0)
  tab.pointer_down()
  tab.pointer_up()
  settle()
  expect painted_shell(tab) == givens
}

test "a drag turns the globe and the map together, and marks nothing" {
  set_time_limit(2m)
  tab = open_page()
  tab.point_at(board(:globe), 200.0, 300.0)
  tab.pointer_down()
  tab.point_at(board(:globe), 450.0, 200.0)
  settle()
  tab.pointer_up()
  settle()
  expect painted_shell(tab, spun(first_turn, camera_of(tab, :globe).spin_for(250.0, -100.0)))
    == givens
}

test "a touch that's interrupted marks nothing, and the next tap works" {
  tab = open_page()
  middle = camera_of(tab, :globe).on_screen(helpers.ball.panels[9].center)
  tab.finger_down(board(:globe), middle.x, middle.y)
  tab.cancel_touch()
  settle()
  expect painted_mark(tab, 9) == :undecided
  tab.finger_down(board(:globe), middle.x, middle.y)
  tab.finger_up()
  settle()
  expect painted_mark(tab, 9) == :solid
}

test "the page fits a phone and a tablet" {
  set_time_limit(2m)
  tab = open_page("/?star=giant&shell=999999")
  tab.resize(each(360, 820), 780)
  settle()
  expect not tab.overflows_horizontally(css("html"))
  expect tab.bounding_box(board(:globe)).height > 340.0
  hint = tab.bounding_box("Hint")
  expect hint.y + hint.height < 780.0
}

test "the Hint button fits a phone that's 320 pixels wide" {
  tab = open_page()
  tab.resize(320, 568)
  settle()
  hint = tab.bounding_box("Hint")
  expect hint.x + hint.width <= 320.0
}

// These are the narrowest phone's, and those on each side of where the styles change.
const widths = [320, 359, 360, 767, 768, 1055, 1056]

fn expect_to_fit(tab: BrowserTab) {
  for width in widths {
    for height in [500, 1200] {
      tab.resize(width, height)
      expect (width, height, tab.overflows_horizontally(css("html"))) == (width, height, false)
      for box in tab.bounding_boxes(
        css("header button, .desk button, .advice p, dialog, .standing")
      ) {
        expect 0.0 <= box.x and box.x + box.width <= F64(width)
      }
    }
  }
}

test "nothing is cut off at any width, whatever the page is showing" {
  set_time_limit(3m)
  tab = open_page("/?star=dwarf&shell=999998")
  expect_to_fit(tab)
  tab.click("Hint")
  expect_to_fit(tab)
  store_marks(tab, :older, dwarf(999_998), spell(set_puzzle(:dwarf, 999_998).puzzle.solution))
  expect tab.is_visible("Build another")
  expect_to_fit(tab)
  tab.click("How to play")
  settle()
  expect_to_fit(tab)
  tab.press("escape")
  tab.click("Logbook")
  settle()
  expect_to_fit(tab)
}

test "a right click on the globe opens a panel at once" {
  tab = open_page()

  // The click lands in the middle of the globe, and a hint brings panel 24 there.
  tab.click("Hint")
  wait(2s)
  tab.right_click(board(:globe))
  expect tab.name_of(wedge(24)) == "Panel 6, open"
}

test "a flick sets the shell spinning, and a tap catches it without marking anything" {
  tab = open_page()
  tab.set_frame_rate(60)
  middle = camera_of(tab, :globe).middle
  tab.finger_down(board(:globe), 100.0, middle.y)
  for step in 1..=5 {
    wait(16ms)
    tab.finger_move(board(:globe), 100.0 + 40.0 * F64(step), middle.y)
  }

  tab.finger_up()
  wait(100ms)
  tab.tap(board(:globe))
  expect status(tab).starts_with("Choose a planet")
  tab.tap(board(:globe))
  expect not status(tab).starts_with("Choose a planet")
}

test "random clicks, keys and reloads never break the page" {
  set_time_limit(3m)
  open_page().run_random_steps(60)
}

table Closer | target: Str {
  close      | "Close"
  go         | "Go"
  back       | "Back to the shell"
  keep_mine  | "Keep mine"
  use_link   | "Use the link's"
}

// What the page shows and has saved, once a dialog has been closed by one press or by two.
fn after_closing(closer: Closer, is_double: Bool, is_touch: Bool) -> (Text, Text?) {
  tab = open_page(browser: "{closer.name} {is_double}")
  if is_touch { tab.resize(390, 664) } else { tab.resize(800, 600) }
  tab.click(wedge(0))
  match closer {
    :close | :go => {
      tab.click("Logbook")
      tab.type("Go to shell", "2")
    }
    :back => tab.click("How to play")
    :keep_mine | :use_link => tab.visit(link_a)
  }

  tab.focus(closer.target)
  settle()
  if is_double {
    press_twice(tab, closer.target, 490ms, is_touch: is_touch)
  } else if is_touch {
    tab.tap(closer.target)
  } else {
    tab.click(closer.target)
  }

  seen = (tab.screen(), stored_save(tab))
  tab.close()
  seen
}

test "two presses on whatever closes a dialog do just what one does" {
  set_time_limit(5m)
  is_touch = each(false, true)
  for closer in Closer.all {
    expect (closer, after_closing(closer, true, is_touch))
      == (closer, after_closing(closer, false, is_touch))
  }
}

test "a quick press that's far from the one that closed a dialog works as usual" {
  tab = open_page()
  tab.resize(1280, 800)
  tab.click("Logbook")
  settle()
  tab.click("Close")
  wait(100ms)
  tab.click("Hint")
  expect status(tab)
    == "A window here would leave no room for Clover's dark stretch of 3, so it's solid."
}
