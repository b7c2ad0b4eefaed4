import ./marks { parse, spell }
import ./puzzle { cube_puzzle }

expect spell(Game(cube_puzzle(), parse("#o.." + "o..#")).marks) == "#o.." + "o..#"

test "a saved game that isn't this puzzle's is ignored" {
  saved = each("", "#o", "oo.." + "...#", "#o.." + "...#.")
  expect spell(Game(cube_puzzle(), parse(saved)).marks) == "#..." + "...#"
}

test "a promise is pending, then kept or broken" {
  top = copy cube_puzzle().plan.bands[0]
  expect promise(top, parse("#o.." + "....")) == :pending
  expect promise(top, parse("#o#o" + "....")) == :kept
  expect promise(top, parse("##.." + "....")) == :broken(:dark_too_long)
}

test "a solved shell takes no marks until the last is undone" {
  var game = Game(cube_puzzle(), parse("#o#o" + "##.#"))
  game.mark(6, :solid)
  game.mark(6, :open)
  expect game.is_solved()
  game.undo()
  game.mark(6, :open)
  expect spell(game.marks) == "#o#o" + "##o#"
}

type Panel = Int where 0 <= it < 8
type Move = mark(Panel, Mark) | undo | redo | start_over

test "undo and redo go back and forth through a list of the shells so far" (moves: List<Move>) {
  var game = Game(cube_puzzle())
  var shells = List.filled(1, parse("#..." + "...#")), now = 0
  for move in moves {
    var next = shells[now]
    match move {
      :mark(panel, mark) => {
        game.mark(panel, mark)
        if 0 < panel < 7 and spell(next) != "#o#o####" { next[panel] = mark }
      }
      :start_over => {
        game.start_over()
        next = shells[0]
      }
      :undo => {
        game.undo()
        now = max(now - 1, 0)
        next = shells[now]
      }
      :redo => {
        game.redo()
        now = min(now + 1, shells.size - 1)
        next = shells[now]
      }
    }

    if next != shells[now] {
      now += 1
      shells.truncate(now)
      shells.push(next)
    }

    expect game.marks == shells[now]
    expect (game.can_undo(), game.can_redo()) == (now > 0, now < shells.size - 1)
  }
}
