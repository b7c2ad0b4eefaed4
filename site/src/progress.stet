// Which puzzle is meant, and what's remembered from one visit to the next.
import json { Json }
import ./rules/marks { Mark, parse, spell }
import ./setter { Star }

pub const last_number = 999_999
pub type Number = Int where 1 <= it <= last_number

pub data Choice { star: Star, number: Number }

// Reads the two parts of an address such as ?star=sun&shell=12.
pub fn Choice.read(star: Str?, number: Str?) -> Choice? {
  Choice { star: try Star.from_name(try star), number: try Number.of(try (try number).to_int()) }
}

fn Choice.key(self) -> Text { "{@star.name}-{@number}" }

pub type Progress {
  last_star: Star = :dwarf,
  // The number that was last open, by the star's name.
  numbers: Map<Text, Number> = Map(),
  // The marks on each puzzle that has been touched, so that none is lost by looking at another.
  shells: Map<Text, Text> = Map(),
}

pub Progress is Json

pub fn Progress.new() -> Progress { Progress {} }

pub fn Progress.latest(self) -> Choice { @latest_of(@last_star) }

pub fn Progress.latest_of(self, star: Star) -> Choice {
  Choice { star, number: @numbers.get(star.name) else 1 }
}

pub fn Progress.visit(edit self, choice: Choice) {
  @last_star = choice.star
  @numbers[choice.star.name] = choice.number
}

pub fn Progress.marks(self, choice: Choice) -> List<Mark> {
  parse(@shells.get(choice.key()) else "")
}

pub fn Progress.keep(edit self, choice: Choice, marks: [Mark]) {
  @shells[choice.key()] = spell(marks)
}

// Makes this tab's changes to the save `base` again, on the `newest` one. Where another tab has
// changed the same thing, its version wins.
pub fn Progress.redone_on(self, newest: Progress, base: Progress) -> Progress {
  // Nothing that another tab has saved is erased.
  claim every key, marks in newest.shells {
    if base.shells.get(key) != marks { result.shells.get(key) == marks }
  }

  // Nor are this tab's unsaved marks, unless another tab has saved that same shell.
  claim every key, marks in @shells {
    if base.shells.get(key) != marks
        and (not newest.shells.has(key) or newest.shells.get(key) == base.shells.get(key)) {
      result.shells.get(key) == marks
    }
  }

  // A shell that this tab hasn't changed is just as it's saved.
  claim every key: Text {
    if @shells.get(key) == base.shells.get(key) { result.shells.get(key) == newest.shells.get(key) }
  }

  Progress {
    last_star: if newest.last_star == base.last_star { @last_star } else { newest.last_star },
    numbers: merge(@numbers, newest.numbers, base.numbers),
    shells: merge(@shells, newest.shells, base.shells),
  }
}

fn merge<V: Equal + Copy>(
  ours: Map<Text, V>,
  newest: Map<Text, V>,
  base: Map<Text, V>,
) -> Map<Text, V> {
  var merged = newest
  for key, value in ours {
    before = base.get(key)
    if before != value and (not newest.has(key) or newest.get(key) == before) {
      merged[key] = value
    }
  }

  merged
}
