// Keeps a keyboard player's place in the ring, whose buttons are replaced when the planet changes.
import ../rules/marks { Mark }

// The panel of `ring` that gets the focus, if `focused` had it and `hinted` has just been hinted.
fn place_in(ring: [Size], marks: [Mark], focused: Size, hinted: Size?) -> Size {
  claim ring.has(result)

  if hinted is some(panel) and ring.has(panel) { return panel }
  if ring.has(focused) { return focused }
  ring.first_where(panel => marks[panel] == :undecided) else ring[0]
}

fn focused_panel() -> Size? {
  (id, _) = try Window.find(".wedge", "id").first_where(((_, has_focus)) => has_focus)
  Size.of(try (try id.strip_prefix("panel-")).to_int())
}

// `ring` is about to be drawn. A focus that's outside the ring is left where it is.
pub fn carry_to(ring: [Size], marks: [Mark], hinted: Size?) {
  focused = focused_panel() else return
  Window.focus("panel-{place_in(ring, marks, focused, hinted)}")
}
