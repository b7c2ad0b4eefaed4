import codec
import sha256 { sha256 }
import ./rules/marks { spell }
import ./space/point { Point }

// Puzzle's claims cover whatever the setter returns, so these tests are that it does return, and
// that its puzzles are worth playing.
test "each star gets all its planets, and about half of its shell or more is left to decide" {
  star = each(Star.dwarf, Star.sun, Star.giant)
  system = set_puzzle(star, each(1..=8))
  givens = system.puzzle.givens
  expect system.puzzle.plan.bands.size == star.planets
  expect system.puzzle.plan.bands.map(band => band.panels) == system.orbits.map(it => it.panels)
  expect givens.count(mark => mark == :undecided) * 100 >= givens.size * 45
}

test "any number gives a puzzle" (number: u32) {
  expect set_puzzle(:dwarf, number).puzzle.givens.has(:undecided)
}

test "a solution can be had without setting its puzzle" {
  (star, number) = (each(Star.all), each(1, 2, 3, 500, 999_999))
  expect set_puzzle(star, 7).solution_of(number) == set_puzzle(star, number).puzzle.solution
}

test "different numbers give different shells" {
  shells = List.filled_by(20, number => set_puzzle(:dwarf, number).puzzle.solution)
  expect Set.of(shells).size == 20
}

// Links and saved games name a puzzle by its number, so a change here breaks them.
test "a number always gives the same puzzle" {
  expect spell(set_puzzle(:dwarf, 1).puzzle.givens) == "........o...#..#....o.#...#.o#.#o.o...o.#."
  expect spell(set_puzzle(:dwarf, 1).puzzle.solution)
    == "o##oo#oooooo##o##o##o####o##o#o#o#o#oooo##"
}

// All that a link opens: how the panels lie, what's given and hidden, and each planet's promise.
fn describe(system: System) -> Text {
  var text = "{spell(system.puzzle.givens)}\n{spell(system.puzzle.solution)}\n"
  for at, panel in system.sphere.panels {
    text.add("{place(panel.center)} touches {listed(system.puzzle.plan.joins.neighbors[at])}\n")
  }

  for at, band in system.puzzle.plan.bands {
    text.add("{place(system.orbits[at].axis)} passes {listed(band.panels)}: {clue_of(band)}\n")
  }

  text
}

fn place(at: Point) -> Text {
  [at.x, at.y, at.z].map(part => "{(part * 1000.0).round().to_int_clamped(-1000, 1000)}").join(" ")
}

fn listed(panels: [Size]) -> Text { panels.map(panel => "{panel}").join(" ") }
fn clue_of(band: Band) -> Text { "{band.clue.windows}/{band.clue.longest_dark}" }

fn clues(star: Star, number: Int) -> Text {
  set_puzzle(star, number).puzzle.plan.bands.map(clue_of).join(" ")
}

// A small change to the setter may leave most puzzles as they were, so this takes in several.
fn fingerprint(star: Star, numbers: [Int]) -> Text {
  text = numbers.map(number => describe(set_puzzle(star, number))).join("")
  codec.hex(sha256(text)[..8])
}

test clues {
  :dwarf, 1 => "8/3 7/3 5/3 7/4 4/7"
  :sun, 1   => "11/2 9/5 5/7 10/3 6/5 7/3 8/4 8/3"
  :giant, 1 => "16/3 11/6 17/4 13/6 17/4 12/5 12/5 10/3 10/6 16/7 14/4"
}

// If this fails, players' links and saves have changed their meaning. To see how, run
// `stet eval site/src/setter.stet --since HEAD 'describe(set_puzzle(:sun, 1))'`.
test "each star's links open the panels, bands and clues that they always have" {
  set_time_limit(3m)
  (star, expected) = each(
    (Star.dwarf, "a32443848583b5c2"),
    (Star.sun, "b2aad02c336c91cd"),
    (Star.giant, "560c41f72d08a5c7"),
  )
  expect fingerprint(star, [1, 2, 3, 40, 65_536, 999_999]) == expected
}

// A slight change to one of these alters so few puzzles that a sample could miss them all.
test "the figures that the numbered puzzles are made from stay as they are" {
  expect Star.all.map(star => (star.steps, star.planets, star.most_layouts, star.clearance))
    == [(2, 5, 0, 0.065), (3, 8, 3, 0.026), (4, 11, 5, 0.019)]
  expect open_percent == 48 and most_alike == 0.9
}

test "no panel that a planet passes over is given if it could have been deduced" {
  set_time_limit(2m)
  puzzle = set_puzzle(each(Star.all), 1).puzzle
  for panel, mark in puzzle.givens {
    if mark == :undecided or not puzzle.plan.covers(panel) { continue }
    fewer = with_mark(puzzle.givens, panel, :undecided)
    expect deduce(puzzle.plan, fewer, puzzle.most_layouts).has(:undecided)
  }
}
