// A puzzle that's being played.
import extra/undo
import ./clue { Breach, cannot_give, find_breach, has_breach, is_plainly_broken }
import ./daylight { gives }
import ./marks { Mark, fits, keeps, with_mark }
import ./plan { Band }
import ./puzzle { Puzzle }

pub type Game {
  pub readonly puzzle: Puzzle,
  pub readonly marks: List<Mark>,
  history: undo.History<List<Mark>>,
}
  // Nothing that the player does, and no saved game, changes a panel that was given.
  claim keeps(@marks, @puzzle.givens)

// `saved` may be anything at all. It's ignored if it can't have come from this puzzle.
pub fn Game.new(take puzzle: Puzzle, saved: [Mark] = []) -> Game {
  claim result.puzzle == puzzle
  claim result.marks == if keeps(saved, puzzle.givens) { saved } else { puzzle.givens }

  marks = if fits(saved, puzzle.givens) { saved.list() } else { copy puzzle.givens }
  Game { puzzle, marks, history: undo.History<List<Mark>>.new() }
}

pub fn Game.is_given(self, panel: Size) -> Bool { @puzzle.givens[panel] != :undecided }

// It's judged by the rules, and not by a look at the answer, though the two always agree.
pub fn Game.is_solved(self) -> Bool {
  claim result == @puzzle.plan.is_solution(@marks)
  claim result == (@marks == @puzzle.solution)

  @puzzle.plan.is_solved_by(@marks)
}

// A solved shell takes no more marks, so that a stray click can't spoil it.
pub fn Game.mark(edit self, panel: Size, mark: Mark) {
  require panel < @marks.size
  claim @puzzle == old @puzzle
  claim @marks
    == if @puzzle.givens[panel] != :undecided or old @marks == @puzzle.solution {
      old @marks
    } else {
      old @marks.with_item_at(panel, mark)
    }

  if @is_given(panel) or @is_solved() { return }
  @change_to(with_mark(@marks, panel, mark))
}

pub fn Game.start_over(edit self) {
  claim @puzzle == old @puzzle and @marks == @puzzle.givens

  @change_to(copy @puzzle.givens)
}

// Replaces all the marks in one move, even on a solved shell.
pub fn Game.take_up(edit self, take marks: List<Mark>) {
  require fits(marks, @puzzle.givens)
  claim @puzzle == old @puzzle and @marks == marks

  @change_to(marks)
}

fn Game.change_to(edit self, take marks: List<Mark>) {
  proved require keeps(marks, @puzzle.givens)

  if marks != @marks { @history.record(replace(edit @marks, marks)) }
}

pub fn Game.can_undo(self) -> Bool { @history.can_undo() }
pub fn Game.can_redo(self) -> Bool { @history.can_redo() }

pub fn Game.undo(edit self) {
  claim @puzzle == old @puzzle

  var marks = @marks
  @history.undo(edit marks)
  @bring_back(marks)
}

pub fn Game.redo(edit self) {
  claim @puzzle == old @puzzle

  var marks = @marks
  @history.redo(edit marks)
  @bring_back(marks)
}

fn Game.bring_back(edit self, take marks: List<Mark>) {
  if not fits(marks, @puzzle.givens) { panic("the history only holds this game's marks") }
  @marks = marks
}

// How a planet's promise stands.
pub type Promise = pending | kept | broken(Breach)

pub fn promise(band: Band, marks: [Mark]) -> Promise {
  spec ring = band.under(marks)
  claim (result is :kept) == (not ring.has(:undecided) and gives(ring, band.clue))
  claim (result is :broken(_)) == is_plainly_broken(ring, band.clue)
  claim if result is :broken(_) { cannot_give(ring, band.clue) }
  claim if result is :broken(breach) { has_breach(ring, band.clue, breach) }
  claim if result is :pending { ring.has(:undecided) }

  passed = band.ring(marks)
  if find_breach(passed, band.clue) is some(breach) { return :broken(breach) }
  if passed.has(:undecided) { :pending } else { :kept }
}

// A player who has made no mistake is never told of one.
pub proof fn right_marks_raise_no_alarm(game: Game) {
  require keeps(game.puzzle.solution, game.marks)
  claim every band in game.puzzle.plan.bands { promise(band, game.marks) is not :broken(_) }
  claim not game.puzzle.plan.joins.is_split(game.marks)
}
