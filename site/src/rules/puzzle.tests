import ./daylight { Daylight }
import ./marks { parse, spell }
import ./plan { Band, cube, cube_plan }

// Its solution is "#o#o" on top and "####" below.
pub fn cube_puzzle() -> Puzzle {
  Puzzle.of(cube_plan((2, 1), (0, 4)), parse("#..." + "...#"), 0) else panic("it needs no guess")
}

expect spell(cube_puzzle().solution) == "#o#o" + "####"

expect Puzzle.of(cube_plan((2, 1), (0, 4)), parse("#..."), 0) is none

test "a puzzle with two solutions is refused" {
  expect Puzzle.of(cube_plan((2, 2), (0, 4)), parse("#..." + "...."), 9) is none
}

test "a puzzle whose clues can only be met in two pieces is refused" {
  expect Puzzle.of(cube_plan((2, 1), (4, 0)), parse("#..." + "...."), 9) is none
}

test "a panel that no planet passes over has to be given, even if it could be deduced" {
  top = Band { panels: [0, 1, 2, 3], clue: Daylight { windows: 3, longest_dark: 1 } }
  plan = Plan.of(cube(), [top]) else panic("the top is a ring")
  expect Puzzle.of(plan, parse("#..." + ".###"), 0) is none
  expect Puzzle.of(plan, parse("#..." + "####"), 0) is not none
}
