import ./choice { dwarf }
import ./rules/puzzle { cube_puzzle }

// A save as an older build wrote it, which has each shell's key and marks, and no logbook.
pub fn older_save(shells: List<(Text, Text)>) -> Text {
  "\{\"shells\": {json.encode(Map.of(shells, shell => shell))}}"
}

test "each puzzle remembers its own marks" {
  var progress = Progress()
  (sun, giant) = (Choice { star: :sun, number: 4 }, Choice { star: :giant, number: 4 })
  progress.keep(sun, [:solid, :open])
  expect progress.marks(sun) == [:solid, :open]
  expect progress.marks(giant).is_empty() and progress.marks(Choice { ..sun, number: 5 }).is_empty()
}

test "a save from an earlier visit still opens" {
  progress = json.decode<Progress>(
    `{"last_star":"sun","numbers":{"sun":12,"giant":3},"shells":{"sun-12":"#o.","giant-3":".o"}}`
  )
  expect progress.older_visit() == Choice { star: :sun, number: 12 }
  expect progress.marks(progress.older_visit()) == [:solid, :open, :undecided]
  expect progress.marks(progress.older_visit_to(:giant)) == [:undecided, :open]
}

test "so does one whose logbook is from before links" {
  progress =
    json.decode<Progress>(`{"entries":{"dwarf-1":{"givens":"#.","is_solved":true,"hints":0}}}`)
  expect progress.standing(first) is some(:solved(entry))
    and entry.verdict() == "Solved without hints"
}

type FewNumbers = Int where 1 <= it <= 3

test "progress agrees with a plain list of marks" (kept: List<(Star, FewNumbers, List<Mark>)>) {
  var progress = Progress()
  for (star, number, marks) in kept { progress.keep(Choice { star, number }, marks) }

  reloaded = json.decode<Progress>(json.encode(progress))
  for star in Star.all {
    for number in 1..=3 {
      expect reloaded.marks(Choice { star, number })
        == (kept.last_where(it => (it.0, it.1) == (star, number)).map(it => it.2) else [])
    }
  }
}

const first = dwarf(1)

// These are marks on the cube puzzle.
table Stage | marks: Str {
  cleared   | "#......#"
  begun     | "#o.....#"
  wrong     | "#ooo####"
  finished  | "#o#o####"
}

fn cube_at(stage: Stage) -> Game { Game(cube_puzzle(), parse(stage.marks)) }

test "an older build's shell has no count of hints, unless its marks don't fit" {
  (marks, verdict) = each(
    (Stage.cleared.marks, "Solved"),
    (Stage.begun.marks, "Solved"),
    (Stage.finished.marks, "Solved"),
    ("###", "Solved with 1 hint"),
    ("oo#o####", "Solved with 1 hint"),
  )
  var progress = json.decode<Progress>(older_save([("dwarf-1", marks)]))
  progress.count_hint(first, cube_puzzle())
  progress.record(first, cube_at(:cleared))
  expect progress.entry_for(first, cube_puzzle()).is_solved == (marks == Stage.finished.marks)
  progress.record(first, cube_at(:finished))
  expect progress.entry_for(first, cube_puzzle()).verdict() == verdict
}

test "a link's marks don't solve a shell, and it's then never said to have had no hints" {
  var progress = Progress()
  progress.record(first, cube_at(:finished), cause: :link)
  progress.check(first, cube_puzzle())
  for stage in [Stage.cleared, :finished] {
    progress.record(first, cube_at(stage), cause: :history)
  }

  expect progress.standing(first) == :begun(0)

  progress.record(first, cube_at(:cleared))
  (hints, verdict) = each((0, "Solved"), (2, "Solved with 2 hints"))
  for _ in 0..hints { progress.count_hint(first, cube_puzzle()) }
  progress.record(first, cube_at(:finished))
  expect progress.standing(first) is some(:solved(entry)) and entry.verdict() == verdict
}

test "a link doesn't cost an older build's shell its solve" {
  var progress = json.decode<Progress>(older_save([("dwarf-1", Stage.finished.marks)]))
  progress.record(first, cube_at(:begun), cause: :link)
  expect progress.standing(first) is some(:solved(_))
}
