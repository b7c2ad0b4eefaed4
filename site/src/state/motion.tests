import ../setter { set_puzzle }

test "a puzzle opens with its first band across the front" {
  orbit = copy set_puzzle(:dwarf, each(1..=12)).orbits[0]
  expect front(opening_turn(orbit)).dot(orbit.axis).abs() < 0.45
}
