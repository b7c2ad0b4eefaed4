import ./joins { circle }
import ./marks { parse, spell }
import ./plan { cube, cube_plan }

test "a band that has all its windows is solid everywhere else" {
  steps = next_steps(cube_plan((1, 3), (2, 2)), parse("o.##" + "...."), 0)
  expect steps == [Step { panel: 1, mark: :solid, reason: :breach(0, :too_many_windows) }]
}

test "a dark stretch that's long enough ends in windows" {
  expect spell(deduce(cube_plan((2, 1), (0, 4)), parse("#..." + "...."), 0)) == "#o#o" + "####"
}

fn plain_cube() -> Plan { Plan.of(cube(), []) else panic("a plan needs no bands") }

test "the only bridge between two solid panels is solid" {
  steps = next_steps(plain_cube(), parse("#ooo" + ".#.."), 0)
  expect steps == [Step { panel: 4, mark: :solid, reason: :split }]
}

test "a panel that windows have cut off from the shell is open" {
  steps = next_steps(plain_cube(), parse(".o#o" + "o..."), 0)
  expect steps == [Step { panel: 0, mark: :open, reason: :split }]
}

test "a band's layouts are compared only if there are few enough" {
  band = Band { panels: [0, 1, 2, 3, 4, 5, 6], clue: Daylight { windows: 3, longest_dark: 3 } }
  plan = Plan.of(circle(7), [band]) else panic("a circle is a ring")
  marks = parse("#.o.o.#")
  expect layout_steps(plan, marks, 0, 1).is_empty()
  expect layout_steps(plan, marks, 0, 2) == [Step { panel: 3, mark: :solid, reason: :layouts(0) }]
}

test "it stops where it would have to guess" {
  expect spell(deduce(cube_plan((2, 2), (0, 4)), parse("#..." + "...."), 9)) == "#.o." + "####"
}

test "nobody has to list the layouts of a band with more than eight undecided panels" {
  count = each(8, 9)
  panels: List<Size> = List.filled_by(count, at => at)
  band = Band { panels, clue: Daylight { windows: 0, longest_dark: count } }
  plan = Plan.of(circle(count), [band]) else panic("a circle is a ring")
  expect layout_steps(plan, parse(".".repeat(count)), 0, 1).is_empty() == (count == 9)
}
