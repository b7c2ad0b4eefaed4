// A shell's address, and the marks that it can carry.
import ./progress { Choice }
import ./rules/marks { Mark, fits }

// The part of an address that names a shell.
pub fn plain_query(choice: Choice) -> Href { "?star={choice.star.name}&shell={choice.number}" }

// It's given neither the solution nor the save, so a link can't give those away.
pub fn query_for(choice: Choice, marks: [Mark], givens: [Mark]) -> Text {
  if marks == givens { return "{plain_query(choice)}" }
  "{plain_query(choice)}&marks={letters_of(marks)}"
}

fn letters_of(marks: [Mark]) -> Text {
  var letters = ""
  for mark in marks {
    letters.push(match mark {
      :solid => 's'
      :open => 'o'
      :undecided => 'u'
    })
  }

  letters
}

// Reads what follows `&marks=`. It's none unless that fits a puzzle with these givens.
pub fn read_marks(letters: Str, givens: [Mark]) -> List<Mark>? {
  var marks = List<Mark>()
  for letter in letters.bytes {
    marks.push(match letter {
      's' => :solid
      'o' => :open
      'u' => :undecided
      else => return none
    })
  }

  if fits(marks, givens) { marks } else { none }
}
