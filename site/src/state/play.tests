// The page's tests of moves are in views/, and those of saving them are in saving/.

test "Undo goes back 1,000 moves and no further" {
  var pressed = Game(set_puzzle(:dwarf, 1).puzzle)
  for _ in 0..1001 { pressed.mark(0, next_mark(pressed.marks[0], false)) }
  expect pressed.marks[0] == :open
  for _ in 0..1000 {
    expect pressed.can_undo()
    pressed.undo()
  }

  expect not pressed.can_undo() and pressed.marks[0] == :solid
}
