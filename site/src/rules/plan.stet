// The rules of one puzzle: which panels touch, and what each planet was promised.
import ./clue { find_breach }
import ./daylight { Daylight, gives }
import ./joins { Joins }
import ./marks { Mark }

// The panels that one planet passes over, in the order that it passes them.
pub data Band { panels: List<Size>, clue: Daylight }

pub type Plan { pub readonly joins: Joins, pub readonly bands: List<Band> }
  claim every band in @bands { is_closed_ring(@joins, band.panels) }

// Each panel comes once and touches the next, and the last touches the first.
pub fn is_closed_ring(joins: Joins, panels: [Size]) -> Bool {
  panels.size >= 3
    and panels.all(panel => panel < joins.panel_count())
    and (every at in 1..panels.size { joins.neighbors[panels[at - 1]].has(panels[at]) })
    and joins.neighbors[panels[panels.size - 1]].has(panels[0])
    and (every at in 0..panels.size { not panels[..at].has(panels[at]) })
}

pub fn Plan.of(take joins: Joins, take bands: List<Band>) -> Plan? {
  if bands.all(band => is_closed_ring(joins, band.panels)) { Plan { joins, bands } } else { none }
}

pub fn Plan.panel_count(self) -> Size { @joins.panel_count() }

// Whether some planet passes over this panel.
pub fn Plan.covers(self, panel: Size) -> Bool { @bands.any(band => band.panels.has(panel)) }

// The indexes of the bands that pass over this panel.
pub fn Plan.bands_over(self, panel: Size) -> List<Size> {
  var found = List<Size>()
  for index, band in @bands {
    if band.panels.has(panel) { found.push(index) }
  }

  found
}

pub spec fn Band.under(self, shell: [Mark]) -> [Mark] { @panels.map(panel => shell[panel]) }

// The marks that this planet passes over.
pub fn Band.ring(self, marks: [Mark]) -> List<Mark> {
  claim result == @under(marks)

  @panels.map(panel => marks[panel])
}

// This is the whole of the puzzle's rules.
pub spec fn Plan.is_solution(self, shell: [Mark]) -> Bool {
  shell.size == @panel_count()
    and not shell.has(:undecided)
    and (every band in @bands { gives(band.under(shell), band.clue) })
    and @joins.is_one_piece(shell)
}

pub fn Plan.is_solved_by(self, marks: [Mark]) -> Bool {
  claim result == @is_solution(marks)

  marks.size == @panel_count()
    and not marks.has(:undecided)
    and @bands.all(band => find_breach(band.ring(marks), band.clue) is none)
    and not @joins.is_split(marks)
}
