import ./marks { parse, spell }

fn breach(ring: Str, windows: Size, longest_dark: Size) -> Breach? {
  find_breach(parse(ring), Daylight { windows, longest_dark })
}

expect breach("o.o.o.", 2, 2) == :too_many_windows
expect breach("o#.#.#", 4, 1) == :too_few_windows
expect breach("#.o.##", 2, 2) == :dark_too_long
expect breach("o..o..", 2, 3) == :no_room_for_dark
expect breach(".o.o..", 2, 3) is none

test "the dark stretch can be laid over the end of the list" {
  found = layouts(parse("..o.o.."), Daylight { windows: 3, longest_dark: 3 })
  expect found.map(layout => spell(layout)) == ["##o#oo#", "#oo#o##"]
}

test "no layout is listed twice" (ring: [Mark; 7], windows: u8, longest_dark: u8) {
  found = layouts(ring, Daylight { windows: windows % 8, longest_dark: longest_dark % 8 })
  expect Set.of(found).size == found.size
}
