// The puzzle that's on the screen, and what the player has done to it.
import router
import storage
import worker
import widgets/dialog
import widgets/toasts
import ../choice { Choice, Number }
import ../link { plain_query, read_marks }
import ../logbook { has_unsolved, next_unsolved }
import ../progress { Cause, Progress }
import ../rules/game { Game }
import ../rules/hint { Hint, hint_for }
import ../rules/marks { Mark, keeps_all }
import ../setter { Star, set_puzzle }
import ./dialogs
import ./focus
import ./spare
import ./visits

// Only `:unsent` outlasts a crash. A save that an older build left in `:local` is its first value.
live older_save = storage.slot("sun-shell", Progress())

// A slot stops following other tabs once its save has failed. So one reads, and another writes.
live saved = storage.slot(
  "sun-shell",
  @older_save.value.as_start(),
  area: :unsent,
  on.outside_change: catch_up(),
)

// A slot won't write its default over a damaged save, so this one's isn't the empty save.
live writer = storage.slot<Progress?>("sun-shell", none, area: :unsent)

// A tab that still has an older build drops the logbook when it saves, and Stet leaves it here.
live replaced = storage.slot("sun-shell.replaced", Progress(), area: :unsent)

// All that's known to have been saved, even if storage has since lost it.
var last_saved = @replaced.value.followed_by(@saved.value)

// The same, with whatever this tab hasn't yet managed to save.
pub var progress = @last_saved

// An older build's save only counts until there's one of this build's.
live is_damaged = @saved.is_unreadable or (@saved.found is none and @older_save.is_unreadable)
var has_reported_damage = false

fn addressed() -> Choice? { Choice.read(router.query("star"), router.query("shell")) }

pub var choice = addressed() else visits.latest(@progress)
pub var system = set_puzzle(@choice.star, @choice.number)
pub var game = Game(@system.puzzle, @progress.marks(@choice))
pub live is_solved = @game.is_solved()
pub live entry = @progress.entry_for(@choice, @system.puzzle)
pub live strays = @game.puzzle.plan.joins.strays(@game.marks)

// The page's remarks on what the player did, which go when the shell changes.
pub var hint: Hint? = none
pub var has_tried_bolted = false
pub var has_started_over = false

fn clear_remarks() {
  @hint = none
  @has_tried_bolted = false
  @has_started_over = false
}

// The band that's outlined on the shell.
pub var chosen_band: Size = 0

// The panel that's under the pointer, or that has the focus.
pub var hovered: Size? = none

pub fn choose_band(band: Size, hinted: Size? = none) {
  @chosen_band = band
  focus.carry_to(@game.puzzle.plan.bands[band].panels, @game.marks, hinted)
}

pub fn hover(panel: Size?) { @hovered = panel }

// A click takes a panel from undecided to solid, to open and back again. A right click goes the
// other way, so either mark is one press away.
table next_mark(mark: Mark, is_backward: Bool) -> Mark {
  :undecided | false => :solid
  :solid     | false => :open
  :open      | false => :undecided
  :undecided | true  => :open
  :open      | true  => :solid
  :solid     | true  => :undecided
}

pub fn cycle(panel: Size, is_backward: Bool) {
  if @game.is_given(panel) {
    @has_tried_bolted = true
    return
  }

  move(game => game.mark(panel, next_mark(game.marks[panel], is_backward)))
}

pub fn ask_for_hint() {
  @saved.read_again()
  found = hint_for(@game) else return
  @progress.count_hint(@choice, @system.puzzle)
  save()
  clear_remarks()
  @hint = found
  choose_band(found.band() else @chosen_band, hinted: found.panel())
}

// Takes the hint's step, or clears its mistake.
pub fn follow_hint() {
  move(game => match @hint {
    none => {}
    some(:mistake(panel)) => game.mark(panel, :undecided)
    some(:step(step)) => game.mark(step.panel, step.mark)
  })
}

pub fn undo() { move(game => game.undo(), cause: :history) }
pub fn redo() { move(game => game.redo(), cause: :history) }

pub fn start_over() {
  if move(game => game.start_over()) { @has_started_over = true }
}

// A link's marks are one move, so that Undo brings back any that they replace.
fn take_up_link(letters: Str) {
  marks = read_marks(letters, @game.puzzle.givens) else {
    toasts.show("The marks in that link don't fit this shell.", kind: :warning, duration: 0s)
    return
  }

  if not keeps_all(marks, @game.marks) {
    if await ask_about_link() { move(game => game.take_up(marks), cause: :link) }
  } else {
    // The move reads the save again, so it has the last word on whether the link only adds marks.
    move(game => if keeps_all(marks, game.marks) { game.take_up(marks) }, cause: :link)
  }
}

fn ask_about_link() -> Bool {
  dialogs.show(:link_question)
  is_agreed = await dialog.confirm(
    "This link would replace your marks on this shell.",
    accept: "Use the link's",
    decline: "Keep mine",
    is_destructive: true,
  )

  dialogs.close(:link_question)
  is_agreed
}

// The whole shell is saved, so a move starts from the newest save, even if this tab missed it.
// Returns whether the move changed any mark.
fn move(make_move: fn(edit Game), cause: Cause = :hand) -> ignorable Bool {
  @saved.read_again()
  before = @game.marks
  make_move(edit @game)
  has_changed = @game.marks != before
  if has_changed {
    clear_remarks()
    @progress.record(@choice, @game, cause)
  }

  save()
  has_changed
}

// This replaces the whole save, so `@saved.read_again()` has to come before any change.
fn save() {
  visits.save()
  if @is_damaged {
    report_damage()
  } else if @progress == @saved.value and not @writer.has_failed {
    return
  }

  @writer.set(@progress)
  @saved.read_again()
  keep_spare()
}

action keep_spare() {
  restart if running

  // The spare copy may have what the save lacks, until that's been taken in and saved.
  await until @has_recovered
  if not @writer.has_failed {
    await spare.keep(Storage.get(:unsent, "sun-shell") else return)
  }
}

var has_recovered = false

// If there's no room for what a crash took, the save fails, and the notice says so.
task recover_from_crash {
  if await spare.recover() is some(lost) {
    @saved.read_again()
    take_in(lost)
    if @saved.value.has_lost(@last_saved) { save() }
  }

  @has_recovered = true
}

// The slot sets the damaged text aside when it saves, which may take many tries if storage is full.
fn report_damage() {
  if @has_reported_damage { return }
  @has_reported_damage = true
  text = "Your saved marks couldn't be read, so the shells start afresh."
  toasts.show(text, kind: :warning, duration: 0s)
}

// Follows the save, and puts back what it has lost. One that's damaged or gone waits for a move.
fn catch_up() {
  take_in(@saved.value)
  if @saved.found is some(found) and found.has_lost(@last_saved) { save() }
}

// Takes up the marks that another tab has made. Undo starts afresh, or it would erase them.
fn take_in(newest: Progress) {
  // The game may outlast the marks that it was opened from, which may be an older build's.
  @progress.check(@choice, @system.puzzle)
  @progress = @progress.redone_on(newest, @last_saved)
  @last_saved = @last_saved.followed_by(newest)
  marks = @progress.marks(@choice)
  if marks.is_empty() or marks == @game.marks { return }
  @game = Game(@system.puzzle, marks)
  clear_remarks()
}

pub fn open_star(star: Star) { open(visits.latest_of(star, @progress)) }

// Goes on or back by this many puzzles.
pub fn step(count: Int) {
  open(Choice { ..@choice, number: Number.of(@choice.number + count) else return })
}

pub live can_build_another = has_unsolved(@progress, @system, @choice.number)

pub fn build_another() {
  @saved.read_again()
  open(Choice { ..@choice, number: next_unsolved(@progress, @system, @choice.number) else return })
}

pub fn open(next: Choice) {
  if next == @choice { return }

  // Setting a puzzle takes so long that another tab may have saved by the end, so this goes first.
  @saved.read_again()
  if @is_damaged or @writer.has_failed { save() }
  @choice = next
  @system = set_puzzle(next.star, next.number)
  @game = Game(@system.puzzle, @progress.marks(next))
  @chosen_band = 0
  @hovered = none
  clear_remarks()
}

// The address names the puzzle, so that it can be sent to a friend. It doesn't keep a link's marks,
// or a reload would undo later moves. They stay until any question about them has been answered.
task note_visit {
  restart on @choice

  visits.note(@choice)
  linked = if addressed() == @choice { router.query("marks") } else { none }
  if linked is not none or @is_damaged { await wait_for_recovery() }
  @saved.read_again()
  if @is_damaged {
    save()

    // Open tabs now put their marks back, and a link has to know of those.
    if linked is not none { await sleep(500ms) }
  }

  if linked is some(letters) { await take_up_link(letters) }
  router.replace(plain_query(@choice))
}

// The wait also lets the tab hear what others saved while it was busy. The limit is in case the
// browser never answers.
fn wait_for_recovery() {
  await race(() => await until @has_recovered, () => await sleep(3s))
}

live unchecked = @progress.first_unchecked()

// An older save's puzzles are set off the page's thread, since a few blue giants would freeze it.
// What's found waits for the next move's save, as one of its own could cross with another tab's.
task check_older_shells {
  restart on @unchecked

  older = @unchecked else return
  puzzle = await worker.run(() => set_puzzle(older.star, older.number).puzzle) else {
    // The worker's script couldn't be loaded, so the page does the work, with a rest each time.
    await sleep(500ms)
    set_puzzle(older.star, older.number).puzzle
  }

  @progress.check(older, puzzle)
}
