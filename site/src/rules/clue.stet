// What a clue says about a band that's only partly decided.
import ./daylight { Daylight, gives, is_dark_stretch, longest_stretch }
import ./marks { Mark, completes, filled, with_mark }

pub type Breach = too_many_windows | too_few_windows | dark_too_long | no_room_for_dark

pub spec fn cannot_give(ring: [Mark], clue: Daylight) -> Bool {
  every finished: List<Mark> { not (completes(finished, ring) and gives(finished, clue)) }
}

// None of the `length` panels from `start` onward is a window. They may run on past the end.
pub spec fn is_clear_stretch(ring: [Mark], start: Int, length: Int) -> Bool {
  length <= ring.size and every i in 0..ring.size {
    if start <= i < start + length or i + ring.size < start + length { ring[i] != :open }
  }
}

// This is what each breach means, and so what it is to break a clue plainly.
pub spec fn has_breach(ring: [Mark], clue: Daylight, breach: Breach) -> Bool {
  match breach {
    :too_many_windows => ring.count(mark => mark == :open) > clue.windows
    :too_few_windows => ring.count(mark => mark != :solid) < clue.windows
    :dark_too_long => any start in 0..=ring.size {
      is_dark_stretch(ring, start, clue.longest_dark + 1)
    }
    :no_room_for_dark => every start in 0..=ring.size {
      not is_clear_stretch(ring, start, clue.longest_dark)
    }
  }
}

pub spec fn is_plainly_broken(ring: [Mark], clue: Daylight) -> Bool {
  any breach: Breach { has_breach(ring, clue, breach) }
}

// Looks for a plain reason why no way of finishing the ring can meet the clue. It compares the clue
// with the darkest and the brightest that the ring could still be.
pub fn find_breach(ring: [Mark], clue: Daylight) -> Breach? {
  claim if result is some(breach) { has_breach(ring, clue, breach) }
  claim if result is none { not is_plainly_broken(ring, clue) }
  claim if result is not none { cannot_give(ring, clue) }
  claim if not ring.has(:undecided) { (result is none) == gives(ring, clue) }

  if ring.count(mark => mark == :open) > clue.windows { return :too_many_windows }
  if ring.count(mark => mark != :solid) < clue.windows { return :too_few_windows }
  if longest_stretch(ring).length > clue.longest_dark { return :dark_too_long }
  room = longest_stretch(filled(ring, :solid))
  if room.length < clue.longest_dark { return :no_room_for_dark }
  prove is_clear_stretch(ring, room.start, clue.longest_dark)
  none
}

// No more than `most` ways of finishing the ring meet the clue.
pub spec fn has_few_layouts(ring: [Mark], clue: Daylight, most: Int) -> Bool {
  any ways: List<List<Mark>> { ways.size <= most and lists_layouts(ways, ring, clue) }
}

pub spec fn lists_layouts(ways: [List<Mark>], ring: [Mark], clue: Daylight) -> Bool {
  every finished: List<Mark> {
    if completes(finished, ring) and gives(finished, clue) { ways.has(finished) }
  }
}

// The clue can be met, and only with this mark at this position.
pub spec fn layouts_agree(ring: [Mark], clue: Daylight, at: Int, mark: Mark) -> Bool {
  not cannot_give(ring, clue) and every finished: List<Mark> {
    if completes(finished, ring) and gives(finished, clue) { finished.get(at) == mark }
  }
}

// Every way to finish the ring that meets the clue.
pub fn layouts(ring: [Mark], clue: Daylight) -> List<List<Mark>> {
  claim every layout in result { completes(layout, ring) and gives(layout, clue) }
  claim lists_layouts(result, ring, clue)
  claim result.all_distinct(layout => layout)
  decreases ring.count(mark => mark == :undecided)

  if find_breach(ring, clue) is not none { return [] }
  at = ring.find(:undecided) else return [ring.list()]
  layouts(with_mark(ring, at, :solid), clue) + layouts(with_mark(ring, at, :open), clue)
}

// A list of layouts that has none twice is no longer than any list that has them all.
pub proof fn is_shortest_list(found: [List<Mark>], ring: [Mark], clue: Daylight, most: Size) {
  require every layout in found { completes(layout, ring) and gives(layout, clue) }
  require found.all_distinct(layout => layout)
  claim if has_few_layouts(ring, clue, most) { found.size <= most }

  prove every ways: List<List<Mark>> {
    if lists_layouts(ways, ring, clue) { found.size <= ways.size }
  } by {
    pigeonhole(found, layout => layout, ways)
  }
}
