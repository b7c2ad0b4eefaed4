// The save: each shell's marks, solve and hints, as they're remembered from one visit to the next.
import json { Json }
import ./choice { Choice, Number }
import ./entry { Entry, remembers }
import ./rules/game { Game }
import ./rules/marks { Mark, fits, keeps, keeps_all, parse, spell }
import ./rules/puzzle { Puzzle }
import ./setter { Star }

part merge, standings

// What changed a shell's marks. Undo and Redo are its history, and can bring back a link's marks.
pub type Cause = hand | history | link

pub type Progress {
  // The star that an older build last had open, and its number for each, by the star's name.
  last_star: Star = :dwarf,
  numbers: Map<Text, Number> = Map(),
  // The marks on each puzzle that has been touched, so that none is lost by looking at another.
  shells: Map<Text, Text> = Map(),
  // The logbook, by the same keys. A shell that has marks but no entry is from an older build.
  entries: Map<Text, Entry> = Map(),
  // How many moves each shell has had, which tells its later marks from its earlier ones. A link
  // that only adds marks isn't counted, so that it can't win over a move that it didn't see.
  moves: Map<Text, Size> = Map(),
  // An older build counts none, and drops both of these fields when it saves.
  counts_moves: Bool = false,
}
  // Nothing that a tab does forgets a solve or a hint.
  claim every method { remembers_all(self, old self) }

spec fn remembers_all(later: Progress, progress: Progress) -> Bool {
  every key, entry in progress.entries {
    later.entries.get(key) is some(kept) and remembers(kept, entry)
  }
}

pub Progress is Json

pub fn Progress.new() -> Progress { Progress { counts_moves: true } }

// An older build's save, as what came before every move, and not as another tab's latest work.
pub fn Progress.as_start(self) -> Progress { Progress { ..self, counts_moves: true } }

// The shell that an older build last had open. This build keeps its visits in state/visits.stet.
pub fn Progress.older_visit(self) -> Choice { @older_visit_to(@last_star) }

pub fn Progress.older_visit_to(self, star: Star) -> Choice {
  Choice { star, number: @numbers.get(star.name) else 1 }
}

pub fn Progress.marks(self, choice: Choice) -> List<Mark> {
  parse(@shells.get(choice.key()) else "")
}

fn Progress.moves_on(self, key: Str) -> Size { @moves.get(key) else 0 }

fn Progress.keep(edit self, choice: Choice, marks: [Mark]) { @shells[choice.key()] = spell(marks) }

// The shell's entry, once its saved marks have been checked against its puzzle.
pub fn Progress.entry_for(self, choice: Choice, puzzle: Puzzle) -> Entry {
  spec written = @entries.get(choice.key())
  claim result.givens == spell(puzzle.givens)
  claim result.is_linked == (written?.is_linked == true)
  claim result.is_solved
    == (written?.is_solved == true or (@marks(choice) == puzzle.solution and not result.is_linked))
  claim if written is some(entry) {
    result.hints == entry.hints
  } else {
    result.hints == if keeps(@marks(choice), puzzle.givens) { none } else { some(0) }
  }

  marks = @marks(choice)
  entry = @entries.get(choice.key())
    else Entry { hints: if fits(marks, puzzle.givens) { none } else { 0 } }
  Entry {
    ..entry,
    givens: spell(puzzle.givens),
    is_solved: entry.is_solved or (marks == puzzle.solution and not entry.is_linked),
  }
}

// Writes down what a shell's saved marks show, which lasts even if they're then replaced.
pub fn Progress.check(edit self, choice: Choice, puzzle: Puzzle) {
  claim @shells == old @shells
  claim changes_only(choice, self, old self)
  claim @entry_for(choice, puzzle) == old @entry_for(choice, puzzle)
  claim if @shells.has(choice.key()) { @entries.get(choice.key()) == @entry_for(choice, puzzle) }

  if @shells.has(choice.key()) { @entries[choice.key()] = @entry_for(choice, puzzle) }
}

// Keeps the game as a move has left it. Only the player's own mark can solve a shell.
pub fn Progress.record(edit self, choice: Choice, game: Game, cause: Cause = :hand) {
  spec before = old @entry_for(choice, game.puzzle)
  spec is_finished = cause == :hand and game.puzzle.plan.is_solution(game.marks)
  claim changes_only(choice, self, old self)
  claim @shells.get(choice.key()) == spell(game.marks)
  claim cause == :link or @moves_on(choice.key()) == old @moves_on(choice.key()) + 1
  claim @entries.get(choice.key()) is some(entry)
    and entry.is_solved == (before.is_solved or is_finished)
    and entry.is_linked == (before.is_linked or (cause == :link and not before.is_solved))
    and entry.hints == before.hints
    and entry.givens == before.givens

  // No link earns a solve, even when its marks are read back or redone, and none spoils one.
  claim if cause == :link or (cause == :history and before.is_linked) {
    @entry_for(choice, game.puzzle).is_solved == before.is_solved
  }

  claim if before.is_solved { @entry_for(choice, game.puzzle) == before }

  var entry = @entry_for(choice, game.puzzle)
  if cause == :link and not entry.is_solved { entry.is_linked = true }
  if cause == :hand and game.is_solved() { entry.is_solved = true }
  @entries[choice.key()] = entry
  if cause != :link or not keeps_all(game.marks, Game(game.puzzle, @marks(choice)).marks) {
    @moves[choice.key()] = @moves_on(choice.key()) + 1
  }

  @keep(choice, game.marks)
}

pub fn Progress.count_hint(edit self, choice: Choice, puzzle: Puzzle) {
  spec before = old @entry_for(choice, puzzle)
  claim @shells == old @shells
  claim changes_only(choice, self, old self)
  claim @entries.get(choice.key()) is some(entry)
    and entry.is_solved == before.is_solved
    and entry.is_linked == before.is_linked
    and if before.hints is some(count) {
      entry.hints is some(now) and now == count + Int(not before.is_solved)
    } else {
      entry.hints is none
    }

  // A shell on which a hint came first can't be said to have been solved without any.
  claim before.is_solved or @entry_for(choice, puzzle).hints != 0

  var entry = @entry_for(choice, puzzle)
  if not entry.is_solved { entry.hints = entry.hints.map(count => count + 1) }
  @entries[choice.key()] = entry
}

spec fn changes_only(choice: Choice, later: Progress, progress: Progress) -> Bool {
  every key: Text {
    if key != choice.key() {
      later.shells.get(key) == progress.shells.get(key)
        and later.entries.get(key) == progress.entries.get(key)
    }
  }
}
