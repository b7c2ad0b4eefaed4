import test_tabs { css }
import ./helpers {
  board, camera_of, click_panel, givens, lens_for, open_page, painted_mark, painted_shell,
  point_at_panel, settle,
}
import ./rules/marks { Mark }
import ./space/camera { first_turn, spun }

with test_tabs

test "between them, the globe and the map show each panel as it was given" {
  expect painted_shell(open_page()) == givens
}

test "a click on the globe or the map makes a panel solid, then open, then undecided" {
  tab = open_page()
  expect lens_for(9) != lens_for(2)
  for panel in [Size(9), 2] {
    for mark in [Mark.solid, :open, :undecided] {
      click_panel(tab, panel)
      settle()
      expect painted_mark(tab, panel) == mark
    }
  }
}

test "a click on a bolted panel, or on the sky, changes nothing" {
  tab = open_page()
  click_panel(tab, 8)
  click_panel(tab, 12)
  tab.point_at(board(:globe), 5.0, 5.0)
  tab.pointer_down()
  tab.pointer_up()
  settle()
  expect painted_shell(tab) == givens
}

test "a drag turns the globe and the map together, and marks nothing" {
  tab = open_page()
  tab.point_at(board(:globe), 200.0, 300.0)
  tab.pointer_down()
  tab.point_at(board(:globe), 450.0, 200.0)
  settle()
  tab.pointer_up()
  settle()
  expect painted_shell(tab, spun(first_turn, camera_of(tab, :globe).spin_for(250.0, -100.0)))
    == givens
}

test "a touch that's interrupted marks nothing, and the next tap works" {
  tab = open_page()
  middle = camera_of(tab, :globe).on_screen(helpers.ball.panels[9].center)
  tab.finger_down(board(:globe), middle.x, middle.y)
  tab.cancel_touch()
  settle()
  expect painted_mark(tab, 9) == :undecided
  tab.finger_down(board(:globe), middle.x, middle.y)
  tab.finger_up()
  settle()
  expect painted_mark(tab, 9) == :solid
}

test "the page fits a phone and a tablet" {
  tab = open_page("/?star=giant&shell=999999")
  tab.resize(each(360, 820), 780)
  settle()
  expect not tab.overflows_horizontally(css("html"))
  expect tab.bounding_box(board(:globe)).height > 340.0
  hint = tab.bounding_box("Hint")
  expect hint.y + hint.height < 780.0
}
