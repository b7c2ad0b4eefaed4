import ./marks { parse }

// A cube's corners. 0 to 3 go round the top, and 4 to 7 are below them.
pub fn cube() -> Joins {
  top: List<List<Size>> = [[1, 3, 4], [0, 2, 5], [1, 3, 6], [0, 2, 7]]
  bottom: List<List<Size>> = [[0, 5, 7], [1, 4, 6], [2, 5, 7], [3, 4, 6]]
  Joins.of(top + bottom) else panic("a cube's joins are mutual")
}

// One planet goes round the cube's top, and another round its bottom.
pub fn cube_plan(top: (Size, Size), bottom: (Size, Size)) -> Plan {
  bands: List<Band> = [
    Band { panels: [0, 1, 2, 3], clue: Daylight { windows: top.0, longest_dark: top.1 } },
    Band { panels: [4, 5, 6, 7], clue: Daylight { windows: bottom.0, longest_dark: bottom.1 } },
  ]
  Plan.of(cube(), bands) else panic("a cube's faces are rings")
}

expect is_closed_ring(cube(), [0, 1, 5, 4])

test "a band that has a gap, doesn't close or comes back on itself is refused" {
  panels: List<Size> = each([0, 2, 1, 3], [0, 1, 2, 6], [0, 1, 0, 3], [0, 1, 2, 8], [])
  clue = Daylight { windows: 1, longest_dark: 3 }
  expect Plan.of(cube(), [Band { panels, clue }]) is none
}

test "a solution is finished, keeps every promise and is in one piece" {
  plan = cube_plan((2, 2), (2, 2))
  expect plan.is_solved_by(parse("#oo#" + "##oo"))
  expect not plan.is_solved_by(parse("#oo#" + "##o."))
  expect not plan.is_solved_by(parse("#oo#" + "#o#o"))
  expect not plan.is_solved_by(parse("##oo" + "oo##"))
}
