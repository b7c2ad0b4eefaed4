// Which puzzle is meant, and what's remembered from one visit to the next.
import json { Json }
import ./rules/marks { Mark, parse, spell }
import ./setter { Star }

pub const last_number = 999_999
pub type Number = Int where 1 <= it <= last_number

pub data Choice { star: Star, number: Number }

// Reads the two parts of an address such as ?star=sun&shell=12.
pub fn Choice.read(star: Str?, number: Str?) -> Choice? {
  Choice { star: try Star.from_name(try star), number: try Number.of(try (try number).to_int()) }
}

fn Choice.key(self) -> Text { "{@star.name}-{@number}" }

pub type Progress {
  last_star: Star = :dwarf,
  // The number that was last open, by the star's name.
  numbers: Map<Text, Number> = Map(),
  // The marks on each puzzle that has been touched, so that none is lost by looking at another.
  shells: Map<Text, Text> = Map(),
}

pub Progress is Json

pub fn Progress.new() -> Progress { Progress {} }

pub fn Progress.latest(self) -> Choice { @latest_of(@last_star) }

pub fn Progress.latest_of(self, star: Star) -> Choice {
  Choice { star, number: @numbers.get(star.name) else 1 }
}

pub fn Progress.visit(edit self, choice: Choice) {
  @last_star = choice.star
  @numbers[choice.star.name] = choice.number
}

pub fn Progress.marks(self, choice: Choice) -> List<Mark> {
  parse(@shells.get(choice.key()) else "")
}

pub fn Progress.keep(edit self, choice: Choice, marks: [Mark]) {
  @shells[choice.key()] = spell(marks)
}
