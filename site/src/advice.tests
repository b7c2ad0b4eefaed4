import ./rules/deduce { Reason }
import ./rules/marks { parse }
import ./rules/puzzle { cube_puzzle }

// Azure is promised 2 windows and a longest dark of 1, and Briar no windows and a longest dark
// of 4.
fn game_at(marks: Str) -> Game { Game(cube_puzzle(), parse(marks)) }

expect warning(game_at("#o.." + "#..#"), 0) is none
expect warning(game_at("#ooo" + "...#"), 0) == "Azure has more than its 2 windows."
expect warning(game_at("###." + "...#"), 0) == "Azure has too few panels left for its 2 windows."
expect warning(game_at("#..#" + "...#"), 0) == "Azure has a dark stretch that's longer than 1."

test "the band that the player is looking at is spoken of first" {
  expect warning(game_at("#ooo" + "o..#"), 0) == "Azure has more than its 2 windows."
  expect warning(game_at("#ooo" + "o..#"), 1) == "Briar has more than its 0 windows."
  expect warning(game_at("#o.." + "o..#"), 0) == "Briar has more than its 0 windows."
}

expect progress(game_at("#o#o" + "##.#")) == "1 panel left to decide."

fn explained(mark: Mark, reason: Reason) -> Text {
  explain(game_at(""), :step(Step { panel: 1, mark, reason }))
}

test "a hint gives its planet, the figure that it rests on and the mark" {
  expect explained(:solid, :breach(1, :too_many_windows))
    == "Briar already has its 0 windows, so this panel is solid."
  expect explained(:open, :breach(0, :too_few_windows))
    == "Azure needs every panel that's left to get its 2 windows, so this one is open."
  expect explained(:open, :breach(0, :dark_too_long))
    == "A solid panel here would give Azure a dark stretch longer than 1, so it's open."
  expect explained(:solid, :split) == "A window here would cut the shell in two, so it's solid."
  expect explained(:open, :split).ends_with("so it's open.")
  expect explained(:open, :layouts(0))
    == "Only one layout keeps the promise to Azure, and this panel is open in it."
}
