import random
import ../setter { Star, set_puzzle }
import ./marks { parse, positions }
import ./puzzle { cube_puzzle }

expect hint_for(Game(cube_puzzle(), parse("#.o." + "...#"))) == :mistake(2)
expect hint_for(Game(cube_puzzle(), parse("#o#o" + "####"))) is none

test "counting is suggested before dark stretches are" {
  step = Step { panel: 4, mark: :solid, reason: :breach(1, :too_many_windows) }
  expect hint_for(Game(cube_puzzle())) == :step(step)
}

test "there's a hint until the end, in whatever order the player has found panels" {
  var game = Game(set_puzzle(each(Star.dwarf, Star.sun, Star.giant), each(1..=3)).puzzle)
  var rng = random.new(each(1, 2))
  while not game.is_solved() {
    hint = hint_for(game) else break
    found_alone = rng.choice(positions(game.marks, :undecided)) else panic("it isn't solved")
    panel = if rng.chance(0.2) { found_alone } else { hint.panel() }
    game.mark(panel, copy game.puzzle.solution[panel])
  }

  expect game.is_solved()
}

test "only a hint that a window would cut the shell has panels that would be cut off" {
  game = Game(set_puzzle(:dwarf, 6).puzzle, parse("o.#.#.o.#.o.oo#oo.o......#o#..o..o.##....."))
  bridge = Step { panel: 28, mark: :solid, reason: :split }
  expect hint_for(game) == :step(bridge) and Hint.step(bridge).cut_off(game) == [2]
  expect Hint.step(Step { ..bridge, reason: :layouts(1) }).cut_off(game).is_empty()
  expect Hint.step(Step { ..bridge, mark: :open }).cut_off(game).is_empty()
  expect Hint.mistake(28).cut_off(game).is_empty()
}
