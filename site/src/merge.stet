// How a tab takes in the save, which other tabs write too, and which can go back in time.
//
// A merge has three versions of the save, which have these names throughout:
// - `ours` is this tab's, with any changes that it hasn't managed to save.
// - `newest` is what has just been read from storage.
// - `base` is all that this tab knew to have been saved before that.
part of progress

type Version = ours | newest

// Which version of a shell's marks wins. Another tab's change wins over this tab's unsaved moves,
// unless it's a link that overran them. A save that has only gone back in time has no such change,
// so it takes nothing back. Solves and hints have no winner, since both versions' are kept.
fn winner(key: Str, ours: Progress, newest: Progress, base: Progress) -> Version {
  if has_news(key, newest, base) and not is_overrun(key, ours, newest, base) {
    :newest
  } else {
    :ours
  }
}

// Whether another tab has marked this shell since `base`.
fn has_news(key: Str, newest: Progress, base: Progress) -> Bool {
  newest.shells.has(key)
    and newest.shells.get(key) != base.shells.get(key)
    and not is_behind(key, newest, base)
}

// Whether `newest` has lost a shell that `base` had, or has it from before a move or a link.
fn is_behind(key: Str, newest: Progress, base: Progress) -> Bool {
  marks = base.shells.get(key) else return false
  if not newest.shells.has(key) { return true }
  if not newest.counts_moves { return false }
  if newest.moves_on(key) != base.moves_on(key) { return newest.moves_on(key) < base.moves_on(key) }
  newest.shells.get(key) != marks and has_all_marks(key, base, newest)
}

// Whether a link, which nobody was asked about, would cost this tab a mark that it hasn't saved.
fn is_overrun(key: Str, ours: Progress, newest: Progress, base: Progress) -> Bool {
  newest.counts_moves
    and newest.moves_on(key) <= base.moves_on(key) < ours.moves_on(key)
    and not has_all_marks(key, newest, ours)
}

// Whether both have this shell, and `save` has every mark on it that `other` has.
fn has_all_marks(key: Str, save: Progress, other: Progress) -> Bool {
  (some(marks), some(others)) = (save.shells.get(key), other.shells.get(key)) else return false
  keeps_all(parse(marks), parse(others))
}

// Whether a tab of an older build, which saves no entries, has marked this shell since `base`.
fn has_older_marks(key: Str, newest: Progress, base: Progress) -> Bool {
  not newest.entries.has(key) and has_news(key, newest, base)
}

// Each shell's count of moves. Whatever an older build has done to one since `base` is one move.
fn moves_in(newest: Progress, base: Progress) -> Map<Text, Size> {
  if newest.counts_moves { return newest.moves }
  Map.of(newest.shells.keys(), key => (key, base.moves_on(key) + Int(has_news(key, newest, base))))
}

// The merge itself, in which `self` is `ours`. It makes this tab's changes to `base` again, on
// `newest`, and puts back whatever that has lost.
pub fn Progress.redone_on(self, newest: Progress, base: Progress) -> Progress {
  // Whatever has become of the save, this tab loses no shell.
  claim every key, _ in @shells { result.shells.has(key) }

  // Nor does a save that has fewer of a shell's moves take any back.
  claim every key, marks in @shells {
    if newest.counts_moves and base.shells.has(key) and newest.moves_on(key) < base.moves_on(key) {
      result.shells.get(key) == marks and result.moves_on(key) >= @moves_on(key)
    }
  }

  // Another tab's move is never erased.
  claim every key, marks in newest.shells {
    if base.shells.get(key) != marks
        and (not newest.counts_moves or newest.moves_on(key) > base.moves_on(key)) {
      result.shells.get(key) == marks
    }
  }

  // Nor is anything else that it has saved since, but for a link that overran a mark here.
  claim every key, marks in newest.shells {
    if base.shells.get(key) != marks and not is_behind(key, newest, base) {
      result.shells.get(key) == marks or is_overrun(key, self, newest, base)
    }
  }

  // Where no other tab has made a move, every mark of this tab's unsaved moves is kept.
  claim every key, marks in @shells {
    if newest.counts_moves and newest.moves_on(key) <= base.moves_on(key) < @moves_on(key) {
      result.shells.get(key) is some(kept) and keeps(parse(kept), parse(marks))
    }
  }

  // This tab's unsaved marks are kept exactly, unless another tab has saved that same shell.
  claim every key, marks in @shells {
    if base.shells.get(key) != marks
        and (not newest.shells.has(key) or newest.shells.get(key) == base.shells.get(key)) {
      result.shells.get(key) == marks
    }
  }

  // A shell that this tab hasn't changed, and the save hasn't lost, is just as it's saved.
  claim every key: Text {
    if @shells.get(key) == base.shells.get(key)
        and @moves_on(key) == base.moves_on(key)
        and not is_behind(key, newest, base) {
      result.shells.get(key) == newest.shells.get(key)
    }
  }

  // Whichever version wins, neither tab's solves or hints are forgotten.
  claim remembers_all(result, self) and remembers_all(result, newest)

  // Nor is any made up: a shell is solved only if a tab solved it, and has the larger count.
  claim every key, entry in result.entries {
    if entry.is_solved {
      @entries.get(key)?.is_solved == true or newest.entries.get(key)?.is_solved == true
    }
  }

  claim every key, ours in @entries {
    if ours.hints is some(count) and newest.entries.get(key)?.hints is some(theirs) {
      result.entries.get(key)?.hints == max(count, theirs)
    }
  }

  // An older build may have shown any number of hints on a shell that it has marked.
  claim every key, entry in result.entries {
    if has_older_marks(key, newest, base) { entry.is_solved or entry.hints is none }
  }

  var entries = newest.entries
  for key, ours in @entries {
    entries[key] = if newest.entries.get(key) is some(theirs) {
      ours.joined(theirs)
    } else if has_older_marks(key, newest, base) and not ours.is_solved {
      Entry {}
    } else {
      ours
    }
  }

  var shells = newest.shells, moves = moves_in(newest, base)
  for key, marks in @shells {
    if winner(key, self, newest, base) == :newest { continue }
    shells[key] = marks

    // This tab's unsaved moves come after any that other tabs have made and taken back.
    count = @moves_on(key) + max((moves.get(key) else 0) - base.moves_on(key), 0)
    if count > 0 { moves[key] = count }
  }

  Progress { ..newest, shells, entries, moves, counts_moves: true }
}

// All that has been saved, once `newest` is read after this save. It's a merge in which this save
// is its own base, so it has no changes to make again, and only puts back what `newest` has lost.
pub fn Progress.followed_by(self, newest: Progress) -> Progress { @redone_on(newest, self) }

// Whether this save lacks any mark, solve or hint that was saved before it.
pub fn Progress.has_lost(self, earlier: Progress) -> Bool {
  claim result
    == (not remembers_all(self, earlier) or any key: Text { is_behind(key, self, earlier) })

  earlier.shells.any((key, _) => is_behind(key, self, earlier))
    or earlier.entries.any((key, entry) => not (@entries.get(key)?.covers(entry) else false))
}
