// What's known about a panel. A list of marks stands for a whole shell, or for one band of it.
pub type Mark = undecided | solid | open

pub table Mark.opposite(self) -> Mark {
  :undecided => :undecided
  :solid     => :open
  :open      => :solid
}

// `later` has every decision that `marks` has, and perhaps more.
pub spec fn keeps(later: [Mark], marks: [Mark]) -> Bool {
  later.size == marks.size
    and every i in 0..marks.size { marks[i] == :undecided or later[i] == marks[i] }
}

// Whether going from `marks` to `later` would take away or change none of them.
pub fn keeps_all(later: [Mark], marks: [Mark]) -> Bool {
  claim result == keeps(later, marks)

  later.size == marks.size
    and every at in 0..later.size { marks[at] is :undecided or later[at] == marks[at] }
}

// Whether these marks can have come from a puzzle with these givens.
pub fn fits(marks: [Mark], givens: [Mark]) -> Bool {
  claim result == keeps(marks, givens)

  keeps_all(marks, givens)
}

// `finished` is one way to decide all that `marks` leaves undecided.
pub spec fn completes(finished: [Mark], marks: [Mark]) -> Bool {
  keeps(finished, marks) and every i in 0..finished.size { finished[i] != :undecided }
}

pub fn with_mark(marks: [Mark], at: Size, mark: Mark) -> List<Mark> {
  require at < marks.size
  claim result == marks.with_item_at(at, mark)

  var changed = marks.list()
  changed[at] = mark
  changed
}

// The positions that have this mark, in order.
pub fn positions(marks: [Mark], wanted: Mark) -> List<Size> {
  claim every at in result { at < marks.size and marks[at] == wanted }
  claim every at in 0..marks.size {
    if marks[at] == wanted { result.has(at) }
  }

  claim result == range_list(0, marks.size).filter(at => marks.get(at) == wanted)
  claim result.size == marks.count(mark => mark == wanted)

  var found = List<Size>()
  for at, mark in marks {
    if mark == wanted { found.push(at) }
  }

  found
}

// Decides every undecided panel in the same way.
pub fn filled(marks: [Mark], rest: Mark) -> List<Mark> {
  claim result.size == marks.size
  claim every i in 0..marks.size {
    result[i] == if marks[i] == :undecided { rest } else { marks[i] }
  }

  marks.map(mark => if mark == :undecided { rest } else { mark })
}

// Writes a character for each panel: # if it's solid, o if it's open and . if it's undecided.
pub fn spell(marks: [Mark]) -> Text {
  marks
    .map(mark => match mark {
      :solid => "#"
      :open => "o"
      :undecided => "."
    })
    .join("")
}

pub fn parse(text: Str) -> List<Mark> {
  text.bytes.map(letter => match letter {
    '#' => Mark.solid
    'o' => :open
    else => :undecided
  })
}

test "marks read back as they were written" (marks: List<Mark>) {
  expect parse(spell(marks)) == marks
}
