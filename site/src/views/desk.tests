import test_tabs { BrowserTab, css, wait }
import ../choice { Choice, Number, dwarf }
import ../helpers {
  Build, ball, board, camera_of, click_panel, edge_color, finish_by_clicks, finish_by_keys,
  follow_hints, givens, has_tick, open_page, open_saved, painted_mark, painted_shell, settle,
  solution, status, store_marks, store_save, stored_save, verdict, wedge,
}
import ../rules/game { Game }
import ../rules/hint { hint_for }
import ../rules/marks { spell }
import ../setter { set_puzzle }

with test_tabs

test "Undo and Redo go through the marks, and Start over can be undone too" {
  set_time_limit(2m)
  tab = open_page()
  expect tab.is_disabled("Undo") and tab.is_disabled("Redo") and tab.is_disabled("Start over")
  click_panel(tab, 9, times: 2)
  click_panel(tab, 33)
  expect status(tab) == "27 panels left to decide."
  tab.click("Undo")
  expect status(tab) == "28 panels left to decide."
  tab.click("Redo")
  tab.click("Start over")
  settle()
  expect painted_shell(tab) == givens
  tab.click("Undo")
  settle()
  expect (painted_mark(tab, 9), painted_mark(tab, 33)) == (:open, :solid)
}

const started_over = "Started over. Undo brings your marks back."

fn open_started_over() -> BrowserTab {
  tab = open_page()
  for panel in [9, 33] { tab.click(wedge(panel)) }
  tab.click("Start over")
  expect status(tab) == started_over
  tab
}

test "Start over says that Undo brings the marks back, and it does" {
  tab = open_started_over()
  tab.click("Undo")
  expect status(tab) == "27 panels left to decide."
  expect tab.count(css("#panel-9.mark-solid, #panel-33.mark-solid")) == 2
  tab.click("Redo")
  expect status(tab).starts_with("Choose a planet")
}

test "that line goes with a mark, a hint, another shell or another tab's mark" {
  set_time_limit(2m)
  tab = open_started_over()
  match each("mark", "hint", "shell", "tab") {
    "mark" => tab.click(wedge(9))
    "hint" => tab.click("Hint")
    "shell" => for button in ["Next shell", "Previous shell"] { tab.click(button) }
    else => store_marks(tab, each(Build.all), dwarf(1), "o" + givens[1..])
  }

  expect not tab.is_visible(started_over)
}

test "that line stays through a bolted panel, an idle Redo, a turn and a change of planet" {
  tab = open_started_over()
  tab.focus(wedge(32))
  for key in ["enter", "ctrl+shift+z", "left", "n"] {
    tab.press(key)
    expect tab.is_visible(started_over)
  }
}

test "Start over promises no Undo if another tab has already cleared the shell" {
  tab = open_page()
  tab.click(wedge(9))
  store_marks(tab, each(Build.all), dwarf(1), givens, is_heard: false)
  tab.click("Start over")
  expect tab.is_disabled("Undo") and status(tab).starts_with("Choose a planet")
}

test "a click on a bolted panel is explained, until the next mark" {
  tab = open_page()
  click_panel(tab, 32)
  expect status(tab) == "That panel is bolted in place. It came with the puzzle."
  click_panel(tab, 33)
  expect status(tab) == "28 panels left to decide."
}

test "a broken promise is explained" {
  tab = open_page()
  click_panel(tab, 13, times: 2)
  expect status(tab) == "Frost has no room left for its dark stretch of 7."
}

test "a click on a bolted panel doesn't hide a warning" {
  tab = open_page()
  click_panel(tab, 13, times: 2)
  click_panel(tab, 32)
  expect tab.is_visible("That panel is bolted in place. It came with the puzzle.")
  expect tab.is_visible("Frost has no room left for its dark stretch of 7.")
}

test "a solid panel that's ringed by windows is outlined in red" {
  set_time_limit(2m)
  tab = open_page()
  click_panel(tab, 9)
  tab.hover(css("h1"))
  settle()
  for panel in ball.joins.neighbors[9] { expect edge_color(tab, 9, panel).r < 200 }

  for panel in ball.joins.neighbors[9] { click_panel(tab, panel, times: 2) }
  tab.hover(css("h1"))
  settle()
  expect status(tab).starts_with("The panels outlined in red are cut off.")
  color = edge_color(tab, 9, 32)
  expect color.r > 240 and color.g < 100
}

test "the shell is solved by its last mark, and then takes no more" {
  set_time_limit(3m)
  tab = open_page()
  finish_by_clicks(tab, leave_out: [33])
  expect status(tab) == "1 panel left to decide."
  click_panel(tab, 33, times: 2)
  expect status(tab) == "Every planet has the daylight that it was promised."
  expect tab.count(css(".clue.kept")) == 5
  expect verdict(tab) == "Solved without hints"
}

test "a hint gives a reason and turns to its panel, and marks it only if asked again" {
  tab = open_page()
  tab.click("Hint")
  wait(2s)
  expect status(tab)
    == "A window here would leave no room for Clover's dark stretch of 3, so it's solid."
  expect tab.texts(css(".dial .title")) == ["Clover"]
  expect tab.name_of(css(".wedge.hinted")) == "Panel 6, undecided"
  middle = camera_of(tab, :globe).middle
  tab.point_at(board(:globe), middle.x, middle.y)
  expect tab.count(css(".wedge.hinted.hovered")) == 1

  tab.click("Mark it")
  expect tab.name_of(wedge(24)) == "Panel 6, solid" and tab.count(css(".hinted")) == 0
}

test "a hint points out a mistake that breaks no clue yet" {
  tab = open_page()
  click_panel(tab, 9)
  expect status(tab) == "28 panels left to decide."
  tab.click("Hint")
  expect status(tab) == "This panel is marked wrongly."
  tab.click("Clear it")
  expect tab.name_of(wedge(9)) == "Panel 9, undecided"
}

test "a hint is withdrawn when the shell changes under it" {
  tab = open_page()
  tab.click(wedge(33))
  tab.click("Hint")
  expect tab.is_visible("Mark it")
  tab.click("Undo")
  expect tab.is_visible("Hint") and not tab.is_visible("Mark it")
}

test "a hint or a warning stays for as long as the marks do" {
  set_time_limit(2m)
  tab = open_saved(givens[..13] + "o" + givens[14..])
  kind = each("p.alarm", "p.hint")
  if kind == "p.hint" { tab.click("Hint") }
  said = tab.texts(css(kind))
  expect said.size == 1

  // Enter is pressed on a bolted panel, and there's nothing to undo or redo.
  for keys in ["ctrl+z", "ctrl+shift+z", "enter", "left", "n", "p", "? escape"] {
    if keys == "enter" { tab.focus(wedge(32)) }
    for key in keys.split(' ') { tab.press(key) }
    expect (keys, tab.texts(css(kind))) == (keys, said)
  }
}

// The marks on a blue giant at the point where a hint first compares five layouts.
fn game_with_layouts() -> Game {
  var game = Game(set_puzzle(:giant, 2).puzzle)
  while hint_for(game) is some(:step(step)) and advice.ways_left(game, :step(step)).size < 5 {
    game.mark(step.panel, step.mark)
  }

  game
}

test "a hint that compares layouts draws each of them, and they agree on its panel" {
  set_time_limit(2m)
  tab = open_page("/?star=giant&shell=2")
  marks = spell(game_with_layouts().marks)
  store_marks(tab, :older, Choice { star: :giant, number: 2 }, marks)
  tab.click("Hint")
  expect status(tab) == "Only 5 layouts keep the promise to Neve, and this panel is solid in each."
  expect tab.count(css(".ways .strip")) == 5
  expect tab.count(css(".ways .pointed.mark-solid")) == 5
  expect tab.count(css(".ways .mark-open")) == 5 * 8
}

// The first red dwarf whose hints come to a bridge, with the marks at that point and the bridge.
fn first_bridge() -> (Number, Text, Size) {
  for number in 1..=20 {
    var game = Game(set_puzzle(:dwarf, number).puzzle)
    while hint_for(game) is some(:step(step)) {
      if step.reason == :split and step.mark == :solid {
        return (number, spell(game.marks), step.panel)
      }

      game.mark(step.panel, step.mark)
    }
  }

  panic("some puzzle needs the rule that the shell is one piece")
}

test "a hint that rests on no band leaves the chosen planet alone, and marks its bridge" {
  set_time_limit(2m)
  (number, marks, bridge) = first_bridge()
  tab = open_page("/?star=dwarf&shell={number}")
  store_marks(tab, :older, dwarf(number), marks)
  tab.click(css("#clue-3"))
  tab.click("Hint")
  expect status(tab) == "A window here would cut the shell in two, so it's solid."
  expect tab.texts(css(".dial .title")) == ["Dusk"] and tab.count(css(".ways")) == 0
  tab.click("Mark it")
  saved = stored_save(tab) else panic("a mark is saved")
  expect saved.contains("{marks[..bridge]}#{marks[bridge + 1..]}")
}

test "Undo, Redo and Start over are saved, as a mark is" {
  set_time_limit(2m)
  (buttons, mark) = each(("Undo", "solid"), ("Undo,Redo", "open"), ("Start over", "undecided"))
  tab = open_page()
  click_panel(tab, 9, times: 2)
  for button in buttons.split(',') { tab.click(button) }
  tab.reload()
  expect tab.name_of(wedge(9)) == "Panel 9, {mark}"
}

test "hints alone finish a shell" {
  set_time_limit(3m)
  tab = open_page()
  follow_hints(tab, givens.bytes.count(letter => letter == '.'))
  expect status(tab) == "Every planet has the daylight that it was promised."
  expect verdict(tab) == "Solved with 29 hints"
}

test "a hint counts once, with those of a tab that this one hasn't heard from" {
  set_time_limit(2m)
  tab = open_page()
  tab.press("h")
  saved = stored_save(tab) else panic("a hint is saved")
  store_save(tab, saved.replace(`"hints":1`, `"hints":2`), is_heard: false)
  tab.click("Next shell")
  tab.click("Previous shell")
  store_save(tab, saved.replace(`"hints":1`, `"hints":3`), is_heard: false)
  follow_hints(tab, 1)
  finish_by_keys(tab)
  expect verdict(tab) == "Solved with 4 hints"
}

test "the header ticks a shell from its last mark on, through Undo and Start over" {
  set_time_limit(2m)
  tab = open_saved("." + solution[1..])
  expect not has_tick(tab)
  tab.right_click(wedge(0))
  expect has_tick(tab) and verdict(tab) == "Solved"
  for button in ["Undo", "Start over"] {
    tab.click(button)
    expect has_tick(tab) and verdict(tab) == ""
  }

  tab.click("Next shell")
  expect not has_tick(tab)
}
