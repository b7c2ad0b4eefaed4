// The daylight that a planet gets from its band. A band is a ring, so its last panel is followed by
// its first.
import ./marks { Mark }

pub data Daylight { windows: Size, longest_dark: Size }

// The `length` panels from `start` onward are all solid. They may run on past the end of the list.
pub spec fn is_dark_stretch(ring: [Mark], start: Int, length: Int) -> Bool {
  length <= ring.size and every i in 0..ring.size {
    if start <= i < start + length or i + ring.size < start + length { ring[i] == :solid }
  }
}

pub spec fn is_longest_dark(ring: [Mark], length: Int) -> Bool {
  (any start in 0..=ring.size { is_dark_stretch(ring, start, length) })
    and every start in 0..=ring.size { not is_dark_stretch(ring, start, length + 1) }
}

// This is what a clue means.
pub spec fn gives(ring: [Mark], daylight: Daylight) -> Bool {
  ring.count(mark => mark == :open) == daylight.windows
    and is_longest_dark(ring, daylight.longest_dark)
}

pub data Stretch { start: Size, length: Size }

// The longest run of solid panels, counted all the way around.
pub fn longest_stretch(ring: [Mark]) -> Stretch {
  claim result.start <= ring.size and is_dark_stretch(ring, result.start, result.length)
  claim every start in 0..=ring.size { not is_dark_stretch(ring, start, result.length + 1) }
  claim every start in 0..=ring.size {
    every length in result.length + 1..=ring.size { not is_dark_stretch(ring, start, length) }
  }

  var longest = Stretch { start: 0, length: 0 }
  for start in 0..ring.size {
    length = dark_length(ring, start)
    if length > longest.length { longest = Stretch { start, length } }
  }

  longest
}

// How many solid panels follow one another from `start`.
fn dark_length(ring: [Mark], start: Size) -> Size {
  proved require start < ring.size
  claim is_dark_stretch(ring, start, result) and not is_dark_stretch(ring, start, result + 1)

  for length in 0..ring.size {
    at = if start + length < ring.size { start + length } else { start + length - ring.size }
    if ring[at] != :solid { return length }
  }

  ring.size
}

// An undecided panel counts as neither a window nor a part of the dark.
pub fn measure(ring: [Mark]) -> Daylight {
  claim gives(ring, result)

  Daylight {
    windows: ring.count(mark => mark == :open),
    longest_dark: longest_stretch(ring).length,
  }
}
