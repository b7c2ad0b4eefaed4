import ./rules/marks { parse }
import ./rules/puzzle { cube_puzzle }

// Azure is promised 2 windows and a longest dark of 1, and Briar no windows and a longest dark
// of 4.
fn game_at(marks: Str) -> Game { Game(cube_puzzle(), parse(marks)) }

expect warning(game_at("#o.." + "#..#"), 0) is none
expect warning(game_at("#ooo" + "...#"), 0) == "Azure has more than its 2 windows."
expect warning(game_at("###." + "...#"), 0) == "Azure has too few panels left for its 2 windows."
expect warning(game_at("#..#" + "...#"), 0) == "Azure has a dark stretch that's longer than 1."

test "the band that the player is looking at is spoken of first" {
  expect warning(game_at("#ooo" + "o..#"), 0) == "Azure has more than its 2 windows."
  expect warning(game_at("#ooo" + "o..#"), 1) == "Briar has more than its 0 windows."
  expect warning(game_at("#o.." + "o..#"), 0) == "Briar has more than its 0 windows."
}

expect progress(game_at("#o#o" + "##.#")) == "1 panel left to decide."
