import ./marks { parse, spell }

expect measure(parse("o##o#o")) == Daylight { windows: 3, longest_dark: 2 }
expect measure(parse("oooo")) == Daylight { windows: 4, longest_dark: 0 }
expect measure(parse("##.#o")) == Daylight { windows: 1, longest_dark: 2 }

test "a dark stretch runs on past the end of the list" {
  expect longest_stretch(parse("##o###o##")) == Stretch { start: 7, length: 4 }
}

test "a band with no window is dark for one lap, and no more" {
  expect measure(parse("#####")) == Daylight { windows: 0, longest_dark: 5 }
}

test "the longest stretch is the longest run of # in two laps of text" (ring: List<Mark>) {
  two_laps = spell(ring).repeat(2)
  longest = measure(ring).longest_dark
  expect two_laps.contains("#".repeat(longest))
  expect longest == ring.size or not two_laps.contains("#".repeat(longest + 1))
}
