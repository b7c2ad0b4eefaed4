import ./rules/marks { spell }

// Puzzle's claims cover whatever the setter returns, so these tests are that it does return, and
// that its puzzles are worth playing.
test "each star gets all its planets, and about half of its shell or more is left to decide" {
  star = each(Star.dwarf, Star.sun, Star.giant)
  system = set_puzzle(star, each(1..=8))
  givens = system.puzzle.givens
  expect system.puzzle.plan.bands.size == star.planets
  expect system.puzzle.plan.bands.map(band => band.panels) == system.orbits.map(it => it.panels)
  expect givens.count(mark => mark == :undecided) * 100 >= givens.size * 45
}

test "any number gives a puzzle" (number: u32) {
  expect set_puzzle(:dwarf, number).puzzle.givens.has(:undecided)
}

test "different numbers give different shells" {
  shells = List.filled_by(20, number => set_puzzle(:dwarf, number).puzzle.solution)
  expect Set.of(shells).size == 20
}

// Links and saved games name a puzzle by its number, so a change here breaks them.
test "a number always gives the same puzzle" {
  expect spell(set_puzzle(:dwarf, 1).puzzle.givens) == "........o...#..#....o.#...#.o#.#o.o...o.#."
  expect spell(set_puzzle(:dwarf, 1).puzzle.solution)
    == "o##oo#oooooo##o##o##o####o##o#o#o#o#oooo##"
}
