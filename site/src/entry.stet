// What's remembered of one shell besides its marks, which can't say how it was played.
import json { Json }

pub data Entry {
  // The puzzle's givens, since it's too slow to set every puzzle that the logbook lists. They're
  // empty while the shell's marks are waiting to be checked against its puzzle.
  givens: Text = "",
  // Whether it has ever been finished.
  is_solved: Bool = false,
  // The hints shown before that. It's none if an older build, which didn't count, has played it.
  hints: Size? = none,
  // Whether a link changed its marks before that. They may be anyone's, and may have had hints.
  is_linked: Bool = false,
}

pub Entry is Json

// `later` has forgotten no solve, hint or link. It may have lost count, but then it says so.
pub spec fn remembers(later: Entry, entry: Entry) -> Bool {
  (later.is_solved or not entry.is_solved)
    and if later.hints is some(count) {
      entry.hints is some(earlier) and earlier <= count and (later.is_linked or not entry.is_linked)
    }
}

// Two tabs' entries for the same shell. If either is waiting to be checked, so is this.
pub fn Entry.joined(self, other: Entry) -> Entry {
  Entry {
    givens: if @givens == other.givens { @givens } else { "" },
    is_solved: @is_solved or other.is_solved,
    hints: if (@hints, other.hints) is (some(ours), some(theirs)) {
      max(ours, theirs)
    } else {
      none
    },
    is_linked: @is_linked or other.is_linked,
  }
}

// Whether joining `other` would tell this entry nothing more of how the shell was played.
pub fn Entry.covers(self, other: Entry) -> Bool {
  claim result == remembers(self, other)

  both = @joined(other)
  (both.is_solved, both.hints) == (@is_solved, @hints)
    and (@hints is none or both.is_linked == @is_linked)
}

// How a solved shell reads.
pub fn Entry.verdict(self) -> Text {
  claim (result == "Solved without hints") == (@hints == 0 and not @is_linked)

  match @hints {
    none => "Solved"
    some(0) if @is_linked => "Solved"
    some(0) => "Solved without hints"
    some(count) => "Solved with {count.with_noun("hint", "hints")}"
  }
}

expect Entry {}.verdict() == "Solved" and Entry { hints: 0 }.verdict() == "Solved without hints"
expect Entry { hints: 1 }.verdict() == "Solved with 1 hint"
expect Entry { hints: 0, is_linked: true }.verdict() == "Solved"
expect Entry { hints: 2 }.verdict() == "Solved with 2 hints"
