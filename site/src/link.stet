// A shell's address, and the marks that it can carry.
import ./choice { Choice }
import ./rules/marks { Mark, fits, keeps }

// These letters are these marks, with one for each panel.
spec fn spells(letters: Str, marks: [Mark]) -> Bool {
  letters.size == marks.size and every at in 0..marks.size {
    (letters[at], marks[at]) is ('s', :solid) | ('o', :open) | ('u', :undecided)
  }
}

// The part of an address that names a shell.
pub fn plain_query(choice: Choice) -> Href { "?star={choice.star.name}&shell={choice.number}" }

// It's given neither the solution nor the save, so a link can't give those away.
pub fn query_for(choice: Choice, marks: [Mark], givens: [Mark]) -> Text {
  claim result
    == "{plain_query(choice)}" + if marks == givens { "" } else { "&marks={letters_of(marks)}" }

  if marks == givens { return "{plain_query(choice)}" }
  "{plain_query(choice)}&marks={letters_of(marks)}"
}

fn letters_of(marks: [Mark]) -> Text {
  claim spells(result, marks)

  var letters = ""
  for mark in marks {
    letters.push(match mark {
      :solid => 's'
      :open => 'o'
      :undecided => 'u'
    })
  }

  letters
}

// Reads what follows `&marks=`. It's none unless that fits a puzzle with these givens.
pub fn read_marks(letters: Str, givens: [Mark]) -> List<Mark>? {
  // No link changes a bolted panel.
  claim if result is some(marks) { keeps(marks, givens) and spells(letters, marks) }
  claim every marks: List<Mark> {
    if keeps(marks, givens) and spells(letters, marks) { result == marks }
  }

  var marks = List<Mark>()
  for letter in letters.bytes {
    marks.push(match letter {
      's' => :solid
      'o' => :open
      'u' => :undecided
      else => return none
    })
  }

  if fits(marks, givens) { marks } else { none }
}

// Whatever a player has marked, the letters that are copied open as just those marks.
pub proof fn marks_arrive(marks: List<Mark>, givens: List<Mark>) {
  require keeps(marks, givens)
  claim read_marks(letters_of(marks), givens) == marks
}
