// Which shell is meant: a star, and one of its numbered puzzles.
import ./setter { Star }

pub const last_number = 999_999
pub type Number = Int where 1 <= it <= last_number

pub data Choice { star: Star, number: Number }

// Reads the two parts of an address such as ?star=sun&shell=12.
pub fn Choice.read(star: Str?, number: Str?) -> Choice? {
  Choice { star: try Star.from_name(try star), number: try Number.of(try (try number).to_int()) }
}

// Names the shell in the save.
pub fn Choice.key(self) -> Text { "{@star.name}-{@number}" }

pub fn Choice.from_key(key: Str) -> Choice? {
  (star, number) = key.cut('-')
  Choice.read(star, number)
}
