// The save: each shell's marks, solve and hints, as they're remembered from one visit to the next.
import json { Json }
import ./choice { Choice, Number }
import ./entry { Entry, remembers }
import ./rules/game { Game }
import ./rules/marks { Mark, fits, keeps, parse, spell }
import ./rules/puzzle { Puzzle }
import ./setter { Star }

part standings

// What changed a shell's marks. Undo and Redo are its history, and can bring back a link's marks.
pub type Cause = hand | history | link

pub type Progress {
  // The star that an older build last had open, and its number for each, by the star's name.
  last_star: Star = :dwarf,
  numbers: Map<Text, Number> = Map(),
  // The marks on each puzzle that has been touched, so that none is lost by looking at another.
  shells: Map<Text, Text> = Map(),
  // The logbook, by the same keys. A shell that has marks but no entry is from an older build.
  entries: Map<Text, Entry> = Map(),
  // How many moves each shell has had, which tells its later marks from its earlier ones. A link
  // that only adds marks isn't counted, so that it can't win over a move that it didn't see.
  moves: Map<Text, Size> = Map(),
  // An older build counts none, and drops both of these fields when it saves.
  counts_moves: Bool = false,
}
  // Nothing that a tab does forgets a solve or a hint.
  claim every method { remembers_all(self, old self) }

spec fn remembers_all(later: Progress, progress: Progress) -> Bool {
  every key, entry in progress.entries {
    later.entries.get(key) is some(kept) and remembers(kept, entry)
  }
}

pub Progress is Json

pub fn Progress.new() -> Progress { Progress { counts_moves: true } }

// An older build's save, as what came before every move, and not as another tab's latest work.
pub fn Progress.as_start(self) -> Progress { Progress { ..self, counts_moves: true } }

// The shell that an older build last had open. This build keeps its visits in state/visits.stet.
pub fn Progress.older_visit(self) -> Choice { @older_visit_to(@last_star) }

pub fn Progress.older_visit_to(self, star: Star) -> Choice {
  Choice { star, number: @numbers.get(star.name) else 1 }
}

pub fn Progress.marks(self, choice: Choice) -> List<Mark> {
  parse(@shells.get(choice.key()) else "")
}

fn Progress.moves_on(self, key: Str) -> Size { @moves.get(key) else 0 }

fn Progress.keep(edit self, choice: Choice, marks: [Mark]) { @shells[choice.key()] = spell(marks) }

// Whether both have a shell, and this has every mark on it that `other` has.
fn Progress.has_all_of(self, key: Str, other: Progress) -> Bool {
  (some(ours), some(theirs)) = (@shells.get(key), other.shells.get(key)) else return false
  fits(parse(ours), parse(theirs))
}

// The shell's entry, once its saved marks have been checked against its puzzle.
pub fn Progress.entry_for(self, choice: Choice, puzzle: Puzzle) -> Entry {
  spec written = @entries.get(choice.key())
  claim result.givens == spell(puzzle.givens)
  claim result.is_linked == (written?.is_linked == true)
  claim result.is_solved
    == (written?.is_solved == true or (@marks(choice) == puzzle.solution and not result.is_linked))
  claim if written is some(entry) {
    result.hints == entry.hints
  } else {
    result.hints == if keeps(@marks(choice), puzzle.givens) { none } else { some(0) }
  }

  marks = @marks(choice)
  entry = @entries.get(choice.key())
    else Entry { hints: if fits(marks, puzzle.givens) { none } else { 0 } }
  Entry {
    ..entry,
    givens: spell(puzzle.givens),
    is_solved: entry.is_solved or (marks == puzzle.solution and not entry.is_linked),
  }
}

// Writes down what a shell's saved marks show, which lasts even if they're then replaced.
pub fn Progress.check(edit self, choice: Choice, puzzle: Puzzle) {
  claim @shells == old @shells
  claim changes_only(choice, self, old self)
  claim @entry_for(choice, puzzle) == old @entry_for(choice, puzzle)
  claim if @shells.has(choice.key()) { @entries.get(choice.key()) == @entry_for(choice, puzzle) }

  if @shells.has(choice.key()) { @entries[choice.key()] = @entry_for(choice, puzzle) }
}

// Keeps the game as a move has left it. Only the player's own mark can solve a shell.
pub fn Progress.record(edit self, choice: Choice, game: Game, cause: Cause = :hand) {
  spec before = old @entry_for(choice, game.puzzle)
  spec is_finished = cause == :hand and game.puzzle.plan.is_solution(game.marks)
  claim changes_only(choice, self, old self)
  claim @shells.get(choice.key()) == spell(game.marks)
  claim cause == :link or @moves_on(choice.key()) == old @moves_on(choice.key()) + 1
  claim @entries.get(choice.key()) is some(entry)
    and entry.is_solved == (before.is_solved or is_finished)
    and entry.is_linked == (before.is_linked or (cause == :link and not before.is_solved))
    and entry.hints == before.hints
    and entry.givens == before.givens

  // No link earns a solve, even when its marks are read back or redone, and none spoils one.
  claim if cause == :link or (cause == :history and before.is_linked) {
    @entry_for(choice, game.puzzle).is_solved == before.is_solved
  }

  claim if before.is_solved { @entry_for(choice, game.puzzle) == before }

  var entry = @entry_for(choice, game.puzzle)
  if cause == :link and not entry.is_solved { entry.is_linked = true }
  if cause == :hand and game.is_solved() { entry.is_solved = true }
  @entries[choice.key()] = entry
  if cause != :link or not fits(game.marks, Game(game.puzzle, @marks(choice)).marks) {
    @moves[choice.key()] = @moves_on(choice.key()) + 1
  }

  @keep(choice, game.marks)
}

pub fn Progress.count_hint(edit self, choice: Choice, puzzle: Puzzle) {
  spec before = old @entry_for(choice, puzzle)
  claim @shells == old @shells
  claim changes_only(choice, self, old self)
  claim @entries.get(choice.key()) is some(entry)
    and entry.is_solved == before.is_solved
    and entry.is_linked == before.is_linked
    and if before.hints is some(count) {
      entry.hints is some(now) and now == count + Int(not before.is_solved)
    } else {
      entry.hints is none
    }

  // A shell on which a hint came first can't be said to have been solved without any.
  claim before.is_solved or @entry_for(choice, puzzle).hints != 0

  var entry = @entry_for(choice, puzzle)
  if not entry.is_solved { entry.hints = entry.hints.map(count => count + 1) }
  @entries[choice.key()] = entry
}

spec fn changes_only(choice: Choice, later: Progress, progress: Progress) -> Bool {
  every key: Text {
    if key != choice.key() {
      later.shells.get(key) == progress.shells.get(key)
        and later.entries.get(key) == progress.entries.get(key)
    }
  }
}

// Whether this save has lost a shell that `base` had, or has it from before a move or a link.
fn Progress.is_behind(self, key: Str, base: Progress) -> Bool {
  marks = base.shells.get(key) else return false
  if not @shells.has(key) { return true }
  if not @counts_moves { return false }
  if @moves_on(key) != base.moves_on(key) { return @moves_on(key) < base.moves_on(key) }
  @shells.get(key) != marks and base.has_all_of(key, self)
}

// Whether a link, which nobody was asked about, would cost this tab a mark that it hasn't saved.
fn Progress.is_overrun(self, key: Str, newest: Progress, base: Progress) -> Bool {
  newest.counts_moves
    and newest.moves_on(key) <= base.moves_on(key) < @moves_on(key)
    and not newest.has_all_of(key, self)
}

// Whether this save lacks any mark, solve or hint that was saved before it.
pub fn Progress.has_lost(self, earlier: Progress) -> Bool {
  claim result == (not remembers_all(self, earlier) or any key: Text { @is_behind(key, earlier) })

  earlier.shells.any((key, _) => @is_behind(key, earlier))
    or earlier.entries.any((key, entry) => not (@entries.get(key)?.covers(entry) else false))
}

// Makes this tab's changes to the save `base` again, on the `newest` one, and puts back whatever
// that has lost. Where another tab has changed the same shell, its version wins, but the logbook
// has what both tabs have done.
pub fn Progress.redone_on(self, newest: Progress, base: Progress) -> Progress {
  // Whatever has become of the save, this tab loses no shell.
  claim every key, _ in @shells { result.shells.has(key) }

  // Nor does a save that has fewer of a shell's moves take any back.
  claim every key, marks in @shells {
    if newest.counts_moves and base.shells.has(key) and newest.moves_on(key) < base.moves_on(key) {
      result.shells.get(key) == marks and result.moves_on(key) >= @moves_on(key)
    }
  }

  // Another tab's move is never erased.
  claim every key, marks in newest.shells {
    if base.shells.get(key) != marks
        and (not newest.counts_moves or newest.moves_on(key) > base.moves_on(key)) {
      result.shells.get(key) == marks
    }
  }

  // Nor is anything else that it has saved since, but for a link that overran a mark here.
  claim every key, marks in newest.shells {
    if base.shells.get(key) != marks and not newest.is_behind(key, base) {
      result.shells.get(key) == marks or @is_overrun(key, newest, base)
    }
  }

  // Where no other tab has made a move, every mark of this tab's unsaved moves is kept.
  claim every key, marks in @shells {
    if newest.counts_moves and newest.moves_on(key) <= base.moves_on(key) < @moves_on(key) {
      result.shells.get(key) is some(kept) and keeps(parse(kept), parse(marks))
    }
  }

  // This tab's unsaved marks are kept exactly, unless another tab has saved that same shell.
  claim every key, marks in @shells {
    if base.shells.get(key) != marks
        and (not newest.shells.has(key) or newest.shells.get(key) == base.shells.get(key)) {
      result.shells.get(key) == marks
    }
  }

  // A shell that this tab hasn't changed, and the save hasn't lost, is just as it's saved.
  claim every key: Text {
    if @shells.get(key) == base.shells.get(key)
        and @moves_on(key) == base.moves_on(key)
        and not newest.is_behind(key, base) {
      result.shells.get(key) == newest.shells.get(key)
    }
  }

  // Whichever version wins, neither tab's solves or hints are forgotten.
  claim remembers_all(result, self) and remembers_all(result, newest)

  // Nor is any made up: a shell is solved only if a tab solved it, and has the larger count.
  claim every key, entry in result.entries {
    if entry.is_solved {
      @entries.get(key)?.is_solved == true or newest.entries.get(key)?.is_solved == true
    }
  }

  claim every key, ours in @entries {
    if ours.hints is some(count) and newest.entries.get(key)?.hints is some(theirs) {
      result.entries.get(key)?.hints == max(count, theirs)
    }
  }

  // An older build may have shown any number of hints on a shell that it has marked.
  claim every key, entry in result.entries {
    if newest.has_older_marks(key, base) { entry.is_solved or entry.hints is none }
  }

  var entries = newest.entries
  for key, ours in @entries {
    entries[key] = if newest.entries.get(key) is some(theirs) {
      ours.joined(theirs)
    } else if newest.has_older_marks(key, base) and not ours.is_solved {
      Entry {}
    } else {
      ours
    }
  }

  var shells = newest.shells, moves = newest.moves_after(base)
  for key, marks in @shells {
    if newest.wins(key, self, base) { continue }
    shells[key] = marks

    // This tab's unsaved moves come after any that other tabs have made and taken back.
    count = @moves_on(key) + max((moves.get(key) else 0) - base.moves_on(key), 0)
    if count > 0 { moves[key] = count }
  }

  Progress { ..newest, shells, entries, moves, counts_moves: true }
}

// Whether this save's version of a shell replaces `ours`.
fn Progress.wins(self, key: Str, ours: Progress, base: Progress) -> Bool {
  @has_news(key, base) and not ours.is_overrun(key, self, base)
}

// Whether another tab has marked this shell since `base`.
fn Progress.has_news(self, key: Str, base: Progress) -> Bool {
  @shells.has(key) and @shells.get(key) != base.shells.get(key) and not @is_behind(key, base)
}

// Whether a tab of an older build, which saves no entries, has marked this shell since `base`.
fn Progress.has_older_marks(self, key: Str, base: Progress) -> Bool {
  not @entries.has(key) and @has_news(key, base)
}

// Each shell's count of moves. Whatever an older build has done to one since `base` is one move.
fn Progress.moves_after(self, base: Progress) -> Map<Text, Size> {
  if @counts_moves { return @moves }
  Map.of(@shells.keys(), key => (key, base.moves_on(key) + Int(@has_news(key, base))))
}
