import ../setter { System, set_puzzle }

// How the shell is turned when its page opens.
pub fn turn_on_arrival(system: System) -> Turn { opening_turn(system.orbits[0]) }

test "a puzzle opens with its first band across the front" {
  orbit = copy set_puzzle(:dwarf, each(1..=12)).orbits[0]
  expect front(opening_turn(orbit)).dot(orbit.axis).abs() < 0.45
}
