import test_tabs { BrowserTab, css, wait }
import ../helpers { board, camera_of, open_page, panel_named, wedge }
import ../planets { Planet }

with test_tabs

test "the dial has the chosen band's panels in order, with the planets that cross them" {
  tab = open_page()
  tab.click(css("#clue-2"))
  expect tab.texts(css(".dial text")) == ["Clover", "5 windows", "longest dark 3"]
  expect tab.count(css(".wedge")) == 10
  expect tab.name_of(wedge(17)) == "Panel 1, undecided"
  expect tab.name_of(wedge(37)) == "Panel 3, undecided, crossed by Azure, crossed by Dusk"
  expect tab.name_of(wedge(34)) == "Panel 5, open, bolted, crossed by Frost"
  expect tab.attribute(css("#panel-34 .crossing"), "fill") == "{Planet.frost.color}"
}

test "a click or a key goes forward through the marks, and a right click or Shift goes back" {
  tab = open_page()
  tab.click(wedge(0))
  expect tab.name_of(wedge(0)) == "Panel 1, solid"
  tab.press_in(wedge(0), "enter")
  expect tab.name_of(wedge(0)) == "Panel 1, open"
  tab.press_in(wedge(0), "shift+enter")
  tab.right_click(wedge(0))
  expect tab.name_of(wedge(0)) == "Panel 1, undecided"
  tab.right_click(wedge(0))
  expect tab.name_of(wedge(0)) == "Panel 1, open"
}

test "the line inside the dial follows the longest dark stretch over the top" {
  tab = open_page()
  tab.click(css("#clue-4"))
  for panel in [13, 16, 2] { tab.click(wedge(panel)) }

  // That's two panels on each side of the top, so the line is centered, and in the upper half.
  (line, dial) = (tab.bounding_box(css(".longest-dark")), tab.bounding_box(css(".dial")))
  expect (line.x + line.width / 2.0 - dial.x - dial.width / 2.0).abs() < 1.0
  expect line.width > dial.width * 0.4 and line.y + line.height < dial.y + dial.height / 2.0
}

test "marking a panel that's on the far side brings it to the front" {
  tab = open_page()
  tab.right_click(wedge(13))
  wait(2s)
  middle = camera_of(tab, :globe).middle
  tab.point_at(board(:globe), middle.x, middle.y)
  expect tab.attribute(css(".wedge.hovered"), "id") == "panel-13"
}

const usual_caption = "The whole band. Dots are crossings."

fn caption(tab: BrowserTab) -> Text { tab.texts(css("figure:has(.dial) figcaption")).join("") }

test "the caption names the planets that cross the ring panel with the focus or the pointer" {
  tab = open_page()
  expect caption(tab) == usual_caption
  tab.focus(panel_named(3))
  expect caption(tab) == "Crossed by Clover and Dusk."

  // The pointer takes over, even on a panel with no dots, and then hands back to the focus.
  tab.hover(wedge(13))
  expect caption(tab) == "Crossed by Frost."
  tab.hover(wedge(0))
  expect caption(tab) == usual_caption
  tab.hover(board(:globe))
  expect caption(tab) == "Crossed by Clover and Dusk."
  tab.focus("Hint")
  expect caption(tab) == usual_caption
}

test "the caption follows the ring when the planet changes" {
  tab = open_page()
  tab.press_in(panel_named(3), "p")
  tab.press_in(wedge(13), "n")
  expect caption(tab) == "Crossed by Frost."

  tab.focus("Hint")
  tab.hover(wedge(37))
  expect caption(tab) == "Crossed by Clover and Dusk."
  tab.press("n")
  tab.hover(css("h1"))
  tab.press("p")
  expect caption(tab) == usual_caption
}
