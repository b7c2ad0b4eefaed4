// The puzzle that's on the screen, and what the player has done to it.
import ../rules/game { Game }
import ../rules/hint { Hint, hint_for }
import ../rules/marks { Mark }
import ../setter { Star, set_puzzle }

pub var system = set_puzzle(:dwarf, 1)
pub var game = Game(@system.puzzle)
pub live is_solved = @game.is_solved()
pub live strays = @game.puzzle.plan.joins.strays(@game.marks)

// An answer to the player's last action, which stands until the shell changes.
pub type Remark = bolted | hint(Hint)
pub var remark: Remark? = none
pub live hint: Hint? = if @remark is some(:hint(found)) { found } else { none }

// The band that's outlined on the shell.
pub var chosen_band: Size = 0

// The panel that's under the pointer.
pub var hovered: Size? = none

pub fn choose_band(band: Size) { @chosen_band = band }
pub fn hover(panel: Size?) { @hovered = panel }

// A click takes a panel from undecided to solid, to open and back again. A right click goes the
// other way, so either mark is one press away.
table next_mark(mark: Mark, is_backward: Bool) -> Mark {
  :undecided | false => :solid
  :solid     | false => :open
  :open      | false => :undecided
  :undecided | true  => :open
  :open      | true  => :solid
  :solid     | true  => :undecided
}

pub fn cycle(panel: Size, is_backward: Bool) {
  if @game.is_given(panel) {
    @remark = :bolted
    return
  }

  @game.mark(panel, next_mark(@game.marks[panel], is_backward))
  after_change()
}

pub fn ask_for_hint() {
  found = hint_for(@game) else return
  @remark = :hint(found)
  @chosen_band = found.band() else @chosen_band
}

// Takes the hint's step, or clears its mistake.
pub fn follow_hint() {
  shown = @hint else return
  match shown {
    :mistake(panel) => @game.mark(panel, :undecided)
    :step(step) => @game.mark(step.panel, step.mark)
  }

  after_change()
}

pub fn undo() {
  @game.undo()
  after_change()
}

pub fn redo() {
  @game.redo()
  after_change()
}

pub fn start_over() {
  @game.start_over()
  after_change()
}

fn after_change() { @remark = none }
