// The cube puzzle's stages come from progress.tests.
import ./rules/puzzle { cube_puzzle }

type Deed = reach(Stage) | open_link(Stage) | ask_for_hint | reload

// A tab's copy of the save, and the save as it last read it.
data Tab { progress: Progress = Progress(), last_read: Progress = Progress() }

// Whether the shell is solved, how many hints came before that, and whether a link did.
data Known { is_solved: Bool = false, hints: Int = 0, is_linked: Bool = false }

test "two tabs agree with a plain model of solves and hints" (deeds: List<(Bool, Deed, Bool)>) {
  var stored = Progress(), tabs = [Tab {}, Tab {}]
  var known_to_save = Known {}, known_to_tabs = [Known {}, Known {}]
  for (is_second, deed, has_room) in deeds {
    edit tab = tabs[Int(is_second)]
    edit known = known_to_tabs[Int(is_second)]
    if deed == :reload { (tab, known) = (Tab {}, Known {}) }
    tab = Tab { progress: tab.progress.redone_on(stored, tab.last_read), last_read: stored }
    known.is_solved = known.is_solved or known_to_save.is_solved
    known.hints = max(known.hints, known_to_save.hints)
    known.is_linked = known.is_linked or known_to_save.is_linked
    match deed {
      :reach(stage) => {
        tab.progress.record(first, cube_at(stage))
        if stage == :finished { known.is_solved = true }
      }
      :open_link(stage) => {
        tab.progress.record(first, cube_at(stage), cause: :link)
        if not known.is_solved { known.is_linked = true }
      }
      :ask_for_hint => {
        tab.progress.count_hint(first, cube_puzzle())
        if not known.is_solved { known.hints += 1 }
      }
      :reload => {}
    }

    if has_room {
      stored = json.decode<Progress>(json.encode(tab.progress))
      (tab.last_read, known_to_save) = (stored, known)
    }

    entry = tab.progress.entry_for(first, cube_puzzle())
    expect entry.is_solved == known.is_solved and entry.hints == Size.of(known.hints)
    expect entry.is_linked == known.is_linked
  }
}

// Damage, a crash and a tab that writes what it read too long ago all put the save back in time.
test "no earlier save takes anything back, though another tab has played on from it" (
  moves: List<(FewNumbers, Stage, Bool)>,
  lost: u8,
) {
  var progress = Progress(), saves = List.filled(1, Progress())
  for (number, stage, has_hint) in moves {
    if has_hint {
      progress.count_hint(Choice { ..first, number }, cube_puzzle())
    }

    progress.record(Choice { ..first, number }, cube_at(stage))
    saves.push(progress)
  }

  other = Choice { star: :sun, number: 1 }
  var theirs = copy saves[Int(lost) % saves.size]
  theirs.record(other, cube_at(:begun))
  both = progress.redone_on(json.decode<Progress>(json.encode(theirs)), progress)
  expect both.marks(other) == theirs.marks(other)
  for number in 1..=3 {
    choice = Choice { ..first, number }
    expect both.marks(choice) == progress.marks(choice)
    expect both.entry_for(choice, cube_puzzle()) == progress.entry_for(choice, cube_puzzle())
  }
}

// The link's tab read the save before these moves, so it had no reason to ask.
test "a link that knew nothing of a tab's moves takes away none of its marks" (
  before: List<Stage>,
  moves: List<Stage>,
  are_saved: Bool,
) {
  var seen = Progress()
  for stage in before { seen.record(first, cube_at(stage)) }
  var mine = copy seen, linked = copy seen
  for stage in moves { mine.record(first, cube_at(stage)) }
  for stage in Stage.all {
    shown = Game(cube_puzzle(), linked.marks(first)).marks
    if not keeps_all(parse(stage.marks), shown) or parse(stage.marks) == shown { continue }
    linked.record(first, cube_at(stage), cause: :link)
    both = mine.redone_on(linked, if are_saved { mine } else { seen })
    expect keeps_all(both.marks(first), Game(cube_puzzle(), mine.marks(first)).marks)
    if moves.is_empty() { expect both.marks(first) == linked.marks(first) }

    // Nor does the earlier save take the link's marks away again.
    expect linked.redone_on(seen, linked).marks(first) == linked.marks(first)
  }
}

test "marks that were waiting for room are news to a tab that has marked and unmarked that shell" (
  undone: u8,
) {
  var base = Progress()
  base.record(first, cube_at(:begun))
  var ours = copy base, theirs = copy base
  ours.record(first, cube_at(:cleared))
  for _ in 0..undone % 3 {
    for stage in [Stage.wrong, :begun] { theirs.record(first, cube_at(stage)) }
  }

  saved = ours.redone_on(theirs, base)
  expect theirs.redone_on(saved, theirs).marks(first) == parse(Stage.cleared.marks)
}
