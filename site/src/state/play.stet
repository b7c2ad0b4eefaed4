// The puzzle that's on the screen, and what the player has done to it.
import router
import ../choice { Choice, Number }
import ../logbook { has_unsolved, next_unsolved }
import ../progress { Cause }
import ../rules/game { Game }
import ../rules/hint { Hint, hint_for }
import ../rules/marks { Mark }
import ../setter { Star, set_puzzle }
import ./focus
import ./save { keeper }
import ./visits

pub live save = keeper(
  // The game may outlast the marks that it was opened from, which may be an older build's.
  on.merging: @save.check(@choice, @system.puzzle),
  on.merged: follow_save(),
)

pub fn addressed() -> Choice? { Choice.read(router.query("star"), router.query("shell")) }

pub var choice = addressed() else visits.latest(@save.progress)
pub var system = set_puzzle(@choice.star, @choice.number)
pub var game = Game(@system.puzzle, @save.progress.marks(@choice))
pub live is_solved = @game.is_solved()
pub live entry = @save.progress.entry_for(@choice, @system.puzzle)
pub live strays = @game.puzzle.plan.joins.strays(@game.marks)

// The page's remarks on what the player did, which go when the shell changes.
pub var hint: Hint? = none
pub var has_tried_bolted = false
pub var has_started_over = false

fn clear_remarks() {
  @hint = none
  @has_tried_bolted = false
  @has_started_over = false
}

// The band that's outlined on the shell.
pub var chosen_band: Size = 0

// The panel that's under the pointer, or that has the focus.
pub var hovered: Size? = none

pub fn choose_band(band: Size, hinted: Size? = none) {
  @chosen_band = band
  focus.carry_to(@game.puzzle.plan.bands[band].panels, @game.marks, hinted)
}

pub fn hover(panel: Size?) { @hovered = panel }

// A click takes a panel from undecided to solid, to open and back again. A right click goes the
// other way, so either mark is one press away.
table next_mark(mark: Mark, is_backward: Bool) -> Mark {
  :undecided | false => :solid
  :solid     | false => :open
  :open      | false => :undecided
  :undecided | true  => :open
  :open      | true  => :solid
  :solid     | true  => :undecided
}

pub fn cycle(panel: Size, is_backward: Bool) {
  if @game.is_given(panel) {
    @has_tried_bolted = true
    return
  }

  move(game => game.mark(panel, next_mark(game.marks[panel], is_backward)))
}

pub fn ask_for_hint() {
  found = @save.change(progress => {
    next = try hint_for(@game)
    progress.count_hint(@choice, @system.puzzle)
    some(next)
  }) else return

  clear_remarks()
  @hint = found
  choose_band(found.band() else @chosen_band, hinted: found.panel())
}

// Takes the hint's step, or clears its mistake.
pub fn follow_hint() {
  move(game => match @hint {
    none => {}
    some(:mistake(panel)) => game.mark(panel, :undecided)
    some(:step(step)) => game.mark(step.panel, step.mark)
  })
}

pub fn undo() { move(game => game.undo(), cause: :history) }
pub fn redo() { move(game => game.redo(), cause: :history) }

pub fn start_over() {
  if move(game => game.start_over()) { @has_started_over = true }
}

// A move starts from the newest saved marks, and saves whatever is waiting even if it changes none.
// Returns whether it changed any.
pub fn move(make_move: fn(edit Game), cause: Cause = :hand) -> ignorable Bool {
  @save.change(progress => {
    before = @game.marks
    make_move(edit @game)
    if @game.marks == before { return some(false) }
    clear_remarks()
    progress.record(@choice, @game, cause)
    some(true)
  }) == true
}

// Takes up the marks that another tab has made. Undo starts afresh, or it would erase them.
fn follow_save() {
  marks = @save.progress.marks(@choice)
  if marks.is_empty() or marks == @game.marks { return }
  @game = Game(@system.puzzle, marks)
  clear_remarks()
}

pub fn open_star(star: Star) { open(visits.latest_of(star, @save.progress)) }

// Goes on or back by this many puzzles.
pub fn step(count: Int) {
  open(Choice { ..@choice, number: Number.of(@choice.number + count) else return })
}

pub live can_build_another = has_unsolved(@save.progress, @system, @choice.number)

pub fn build_another() {
  number = next_unsolved(@save.newest(), @system, @choice.number) else return
  open(Choice { ..@choice, number })
}

pub fn open(next: Choice) {
  if next == @choice { return }

  // Setting a puzzle takes so long that another tab may have saved by the end, so this goes first.
  @save.retry()
  @choice = next
  @system = set_puzzle(next.star, next.number)
  @game = Game(@system.puzzle, @save.progress.marks(next))
  @chosen_band = 0
  @hovered = none
  clear_remarks()
}

task note_visit {
  restart on @choice

  visits.note(@choice)
}
