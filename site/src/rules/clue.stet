// What a clue says about a band that's only partly decided.
import ./daylight { Daylight, gives, is_dark_stretch, longest_stretch, measure }
import ./marks { Mark, completes, filled, keeps, with_mark }

pub type Breach = too_many_windows | too_few_windows | dark_too_long | no_room_for_dark

pub spec fn cannot_give(ring: [Mark], clue: Daylight) -> Bool {
  every finished: List<Mark> { not (completes(finished, ring) and gives(finished, clue)) }
}

// Looks for a plain reason why no way of finishing the ring can meet the clue. It compares the clue
// with the darkest and the brightest that the ring could still be.
pub fn find_breach(ring: [Mark], clue: Daylight) -> Breach? {
  claim if result is not none { cannot_give(ring, clue) }
  claim if not ring.has(:undecided) { (result is none) == gives(ring, clue) }

  if ring.count(mark => mark == :open) > clue.windows { return :too_many_windows }
  if ring.count(mark => mark != :solid) < clue.windows { return :too_few_windows }
  if longest_stretch(ring).length > clue.longest_dark { return :dark_too_long }
  if longest_stretch(filled(ring, :solid)).length < clue.longest_dark { return :no_room_for_dark }
  none
}

// Every way to finish the ring that meets the clue.
pub fn layouts(ring: [Mark], clue: Daylight) -> List<List<Mark>> {
  claim every layout in result { completes(layout, ring) and gives(layout, clue) }
  claim every finished: List<Mark> {
    if completes(finished, ring) and gives(finished, clue) { result.has(finished) }
  }

  if find_breach(ring, clue) is not none { return [] }
  at = ring.find(:undecided) else return [ring.list()]
  layouts(with_mark(ring, at, :solid), clue) + layouts(with_mark(ring, at, :open), clue)
}
