// Where each shell in the save stands, for the logbook to list.
part of progress

// How a shell is listed in the logbook. It's unchecked until its puzzle has been set.
pub type Standing = begun(left: Size) | solved(Entry) | unchecked

// The numbers of a star's shells that the save says anything of.
pub fn Progress.numbers_of(self, star: Star) -> Set<Number> {
  claim every number: Number {
    if @standing(Choice { star, number }) is not none { result.has(number) }
  }

  var numbers = Set<Number>()
  keys = @shells.keys() + @entries.keys()
  for done, key in keys {
    invariant every number: Number {
      if keys[..done].has(Choice { star, number }.key()) { numbers.has(number) }
    }

    if Choice.from_key(key) is some(choice) and choice.star == star { numbers.add(choice.number) }
  }

  numbers
}

// It's none for a shell that isn't listed.
pub fn Progress.standing(self, choice: Choice) -> Standing? {
  spec written = @entries.get(choice.key())
  claim (result is some(:solved(_))) == (written?.is_solved == true)
  claim if result is some(:solved(entry)) { written == entry }
  claim if written is some(entry) and not entry.is_solved and not entry.givens.is_empty() {
    spec (marks, givens) = (@marks(choice), parse(entry.givens))
    if keeps(marks, givens) and marks != givens {
      result is some(:begun(left)) and left == marks.count(mark => mark == :undecided)
    } else {
      result is none
    }
  }

  entry = @entries.get(choice.key()) else Entry {}
  if entry.is_solved { return :solved(entry) }
  if not @shells.has(choice.key()) { return none }
  if entry.givens.is_empty() { return :unchecked }
  (marks, givens) = (@marks(choice), parse(entry.givens))
  if marks == givens or not fits(marks, givens) { return none }
  :begun(marks.count(mark => mark == :undecided))
}

// A shell whose standing can't be known until its puzzle has been set, if there is one.
pub fn Progress.first_unchecked(self) -> Choice? {
  for key, _ in @shells {
    if @entries.get(key) is some(entry) and not entry.givens.is_empty() { continue }
    if Choice.from_key(key) is some(choice) and @standing(choice) == :unchecked { return choice }
  }

  none
}
