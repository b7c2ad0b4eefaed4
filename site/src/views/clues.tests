import test_tabs { BrowserTab, TestColor, css, wait }
import ../helpers { board, camera_of, click_panel, edge_color, is_azure, open_page, point_at_panel }

with test_tabs

fn tallies(tab: BrowserTab, band: Int) -> List<Text> { tab.texts(css("#clue-{band} .tally")) }

test "each planet lists its windows and its longest dark, so far and as promised" {
  tab = open_page()
  expect tab.texts(css(".clue .name")) == ["Azure", "Briar", "Clover", "Dusk", "Frost"]
  expect tab.texts(css(".tally"))
    == ["1/8", "1/3", "2/7", "1/3", "3/5", "0/3", "1/7", "1/4", "3/4", "1/7"]
  expect tab.count(css("#clue-2 .strip i")) == 10 and tab.count(css("#clue-2 .mark-open")) == 3
}

// Frost passes over 2 26 8 34 33 32 11 41 5 18 16 13, where 26 is solid and 8, 34 and 32 are open.
test "a dark stretch is counted across the ends of a band's strip" {
  tab = open_page()
  for panel in [Size(16), 13, 2] { click_panel(tab, panel) }
  expect tallies(tab, 4) == ["3/4", "4/7"]
}

test "a promise shows as broken, with the figure that's at fault, and then as kept" {
  set_time_limit(2m)
  tab = open_page()
  click_panel(tab, 13, times: 2)
  expect tab.name_of(css("#clue-4")) == "Frost: 4 of 4 windows, longest dark 1 of 7, broken"
  expect tab.texts(css(".tally.wrong")) == ["1/7"]

  click_panel(tab, 13, times: 2)
  for panel in [Size(2), 33, 41, 5, 18, 16] { click_panel(tab, panel) }
  expect tab.count(css(".kept")) == 0
  click_panel(tab, 11, times: 2)
  expect tab.texts(css(".kept .name")) == ["Frost"] and tab.count(css(".broken")) == 0
}

test "pointing at a panel picks out the planets that cross it" {
  tab = open_page()
  point_at_panel(tab, 37)
  expect tab.texts(css(".crossed .name")) == ["Azure", "Clover", "Dusk"]
  tab.hover(css("h1"))
  expect tab.count(css(".crossed")) == 0
}

fn is_green(color: TestColor) -> Bool { color.g > color.r + 60 and color.g > color.b + 40 }

test "choosing a planet turns its track to the middle of the globe" {
  tab = open_page()
  middle = camera_of(tab, :globe).middle
  expect not is_green(tab.color_at(board(:globe), middle.x, middle.y))
  tab.click(css("#clue-2"))
  wait(2s)
  expect tab.texts(css(".clue[aria-pressed=true] .name")) == ["Clover"]
  expect is_green(tab.color_at(board(:globe), middle.x, middle.y))
}

// Azure passes over 33, 32, 9 and 36, and not over 34, 35 or 40.
test "the chosen band is outlined where it meets the other panels" {
  tab = open_page()
  for (inside, outside) in [(9, 34), (9, 35), (32, 40)] {
    expect is_azure(edge_color(tab, inside, outside))
  }

  expect not is_azure(edge_color(tab, 34, 35)) and not is_azure(edge_color(tab, 32, 36))
}
