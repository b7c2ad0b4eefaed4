import ./choice { dwarf }
import ./rules/puzzle { cube_puzzle }

// A save as an older build wrote it, which has each shell's key and marks, and no logbook.
pub fn older_save(shells: List<(Text, Text)>) -> Text {
  "\{\"shells\": {json.encode(Map.of(shells, shell => shell))}}"
}

test "each puzzle remembers its own marks" {
  var progress = Progress()
  (sun, giant) = (Choice { star: :sun, number: 4 }, Choice { star: :giant, number: 4 })
  progress.keep(sun, [:solid, :open])
  expect progress.marks(sun) == [:solid, :open]
  expect progress.marks(giant).is_empty() and progress.marks(Choice { ..sun, number: 5 }).is_empty()
}

test "a save from an earlier visit still opens" {
  progress = json.decode<Progress>(
    `{"last_star":"sun","numbers":{"sun":12,"giant":3},"shells":{"sun-12":"#o.","giant-3":".o"}}`
  )
  expect progress.older_visit() == Choice { star: :sun, number: 12 }
  expect progress.marks(progress.older_visit()) == [:solid, :open, :undecided]
  expect progress.marks(progress.older_visit_to(:giant)) == [:undecided, :open]
}

test "so does one whose logbook is from before links" {
  progress =
    json.decode<Progress>(`{"entries":{"dwarf-1":{"givens":"#.","is_solved":true,"hints":0}}}`)
  expect progress.standing(first) is some(:solved(entry))
    and entry.verdict() == "Solved without hints"
}

type FewNumbers = Int where 1 <= it <= 3

test "progress agrees with a plain list of marks" (kept: List<(Star, FewNumbers, List<Mark>)>) {
  var progress = Progress()
  for (star, number, marks) in kept { progress.keep(Choice { star, number }, marks) }

  reloaded = json.decode<Progress>(json.encode(progress))
  for star in Star.all {
    for number in 1..=3 {
      expect reloaded.marks(Choice { star, number })
        == (kept.last_where(it => (it.0, it.1) == (star, number)).map(it => it.2) else [])
    }
  }
}

const first = dwarf(1)

// These are marks on the cube puzzle.
table Stage | marks: Str {
  cleared   | "#......#"
  begun     | "#o.....#"
  wrong     | "#ooo####"
  finished  | "#o#o####"
}

fn cube_at(stage: Stage) -> Game { Game(cube_puzzle(), parse(stage.marks)) }

test "an older build's shell has no count of hints, unless its marks don't fit" {
  (marks, verdict) = each(
    (Stage.cleared.marks, "Solved"),
    (Stage.begun.marks, "Solved"),
    (Stage.finished.marks, "Solved"),
    ("###", "Solved with 1 hint"),
    ("oo#o####", "Solved with 1 hint"),
  )
  var progress = json.decode<Progress>(older_save([("dwarf-1", marks)]))
  progress.count_hint(first, cube_puzzle())
  progress.record(first, cube_at(:cleared))
  expect progress.entry_for(first, cube_puzzle()).is_solved == (marks == Stage.finished.marks)
  progress.record(first, cube_at(:finished))
  expect progress.entry_for(first, cube_puzzle()).verdict() == verdict
}

test "a link's marks don't solve a shell, and it's then never said to have had no hints" {
  var progress = Progress()
  progress.record(first, cube_at(:finished), cause: :link)
  progress.check(first, cube_puzzle())
  for stage in [Stage.cleared, :finished] {
    progress.record(first, cube_at(stage), cause: :history)
  }

  expect progress.standing(first) == :begun(0)

  progress.record(first, cube_at(:cleared))
  (hints, verdict) = each((0, "Solved"), (2, "Solved with 2 hints"))
  for _ in 0..hints { progress.count_hint(first, cube_puzzle()) }
  progress.record(first, cube_at(:finished))
  expect progress.standing(first) is some(:solved(entry)) and entry.verdict() == verdict
}

test "a link doesn't cost an older build's shell its solve" {
  var progress = json.decode<Progress>(older_save([("dwarf-1", Stage.finished.marks)]))
  progress.record(first, cube_at(:begun), cause: :link)
  expect progress.standing(first) is some(:solved(_))
}

type Deed = reach(Stage) | open_link(Stage) | ask_for_hint | reload

// A tab's copy of the save, and the save as it last read it.
data Tab { progress: Progress = Progress(), last_read: Progress = Progress() }

// Whether the shell is solved, how many hints came before that, and whether a link did.
data Known { is_solved: Bool = false, hints: Int = 0, is_linked: Bool = false }

test "two tabs agree with a plain model of solves and hints" (deeds: List<(Bool, Deed, Bool)>) {
  var stored = Progress(), tabs = [Tab {}, Tab {}]
  var known_to_save = Known {}, known_to_tabs = [Known {}, Known {}]
  for (is_second, deed, has_room) in deeds {
    edit tab = tabs[Int(is_second)]
    edit known = known_to_tabs[Int(is_second)]
    if deed == :reload { (tab, known) = (Tab {}, Known {}) }
    tab = Tab { progress: tab.progress.redone_on(stored, tab.last_read), last_read: stored }
    known.is_solved = known.is_solved or known_to_save.is_solved
    known.hints = max(known.hints, known_to_save.hints)
    known.is_linked = known.is_linked or known_to_save.is_linked
    match deed {
      :reach(stage) => {
        tab.progress.record(first, cube_at(stage))
        if stage == :finished { known.is_solved = true }
      }
      :open_link(stage) => {
        tab.progress.record(first, cube_at(stage), cause: :link)
        if not known.is_solved { known.is_linked = true }
      }
      :ask_for_hint => {
        tab.progress.count_hint(first, cube_puzzle())
        if not known.is_solved { known.hints += 1 }
      }
      :reload => {}
    }

    if has_room {
      stored = json.decode<Progress>(json.encode(tab.progress))
      (tab.last_read, known_to_save) = (stored, known)
    }

    entry = tab.progress.entry_for(first, cube_puzzle())
    expect entry.is_solved == known.is_solved and entry.hints == Size.of(known.hints)
    expect entry.is_linked == known.is_linked
  }
}

// Damage, a crash and a tab that writes what it read too long ago all put the save back in time.
test "no earlier save takes anything back, though another tab has played on from it" (
  moves: List<(FewNumbers, Stage, Bool)>,
  lost: u8,
) {
  var progress = Progress(), saves = List.filled(1, Progress())
  for (number, stage, has_hint) in moves {
    if has_hint {
      progress.count_hint(Choice { ..first, number }, cube_puzzle())
    }

    progress.record(Choice { ..first, number }, cube_at(stage))
    saves.push(progress)
  }

  other = Choice { star: :sun, number: 1 }
  var theirs = copy saves[Int(lost) % saves.size]
  theirs.record(other, cube_at(:begun))
  both = progress.redone_on(json.decode<Progress>(json.encode(theirs)), progress)
  expect both.marks(other) == theirs.marks(other)
  for number in 1..=3 {
    choice = Choice { ..first, number }
    expect both.marks(choice) == progress.marks(choice)
    expect both.entry_for(choice, cube_puzzle()) == progress.entry_for(choice, cube_puzzle())
  }
}

// The link's tab read the save before these moves, so it had no reason to ask.
test "a link that knew nothing of a tab's moves takes away none of its marks" (
  before: List<Stage>,
  moves: List<Stage>,
  are_saved: Bool,
) {
  var seen = Progress()
  for stage in before { seen.record(first, cube_at(stage)) }
  var mine = copy seen, linked = copy seen
  for stage in moves { mine.record(first, cube_at(stage)) }
  for stage in Stage.all {
    shown = Game(cube_puzzle(), linked.marks(first)).marks
    if not fits(parse(stage.marks), shown) or parse(stage.marks) == shown { continue }
    linked.record(first, cube_at(stage), cause: :link)
    both = mine.redone_on(linked, if are_saved { mine } else { seen })
    expect fits(both.marks(first), Game(cube_puzzle(), mine.marks(first)).marks)
    if moves.is_empty() { expect both.marks(first) == linked.marks(first) }

    // Nor does the earlier save take the link's marks away again.
    expect linked.redone_on(seen, linked).marks(first) == linked.marks(first)
  }
}

test "marks that were waiting for room are news to a tab that has marked and unmarked that shell" (
  undone: u8,
) {
  var base = Progress()
  base.record(first, cube_at(:begun))
  var ours = copy base, theirs = copy base
  ours.record(first, cube_at(:cleared))
  for _ in 0..undone % 3 {
    for stage in [Stage.wrong, :begun] { theirs.record(first, cube_at(stage)) }
  }

  saved = ours.redone_on(theirs, base)
  expect theirs.redone_on(saved, theirs).marks(first) == parse(Stage.cleared.marks)
}
