import ./marks { parse }

// Panels in a circle, where each touches the one before it and the one after.
pub fn circle(count: Size) -> Joins {
  neighbors: List<List<Size>> =
    List.filled_by(count, at => [(at + 1) % count, (at + count - 1) % count])
  Joins.of(neighbors) else panic("a circle's joins are mutual")
}

expect Joins.of([[1], []]) is none
expect Joins.of([[2], [0]]) is none

expect not circle(6).is_split(parse("#oo###"))
expect not circle(6).is_split(parse("oooooo"))
expect circle(6).is_split(parse("#o#o##"))

test "an undecided panel may still join two solid ones" {
  expect not circle(6).is_split(parse("#..#oo"))
  expect circle(6).is_split(parse("#.o#.o"))
}

test "the strays are all but the largest piece" {
  expect circle(10).strays(parse("#o#.##o##o")) == [0, 7, 8]
}

test "of pieces that are tied, only one counts as the shell" {
  expect circle(6).strays(parse("##o##o")) == [0, 1]
}

test "there are strays just when the shell is split" (marks: [Mark; 9]) {
  expect circle(9).strays(marks).is_empty() != circle(9).is_split(marks)
}
