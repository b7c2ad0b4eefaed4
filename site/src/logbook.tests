import json
import random
import ./progress { older_save }
import ./rules/marks { Mark, positions, spell }
import ./setter { set_puzzle }

test "any shell's number is read, with or without its comma" (number: Number) {
  expect read_number("{number}") == number and read_number(number.with_commas()) == number
}

expect read_number("999,999") == 999_999 and read_number(" 1,000 ") == 1000
expect read_number(each("", "0", "1000000", "1,000,000", "-1", "+1", "2.5", "1e3", "h")) is none
expect read_number(each(",", "2,5", ",500", "500,", "1,0000", "1,,000", "0,500", "1 000")) is none
expect read_number("9".repeat(30)) is none

fn lines(progress: Progress, star: Star) -> List<Text> {
  rows_of(progress, star).map(row => "{row.number}: {describe(row.standing)}")
}

fn check_all(edit progress: Progress) {
  while progress.first_unchecked() is some(choice) {
    progress.check(choice, set_puzzle(choice.star, choice.number).puzzle)
  }
}

test "an older save's shells wait to be checked, and a key that names no shell is passed over" {
  solution = spell(set_puzzle(:dwarf, 1).puzzle.solution)
  keys: [Str] = [
    "dwarf-01", "dwarf-+2", "dwarf-0", "dwarf-1000000", "dwarf", "comet-1", "", "dwarf-1",
  ]
  var progress = json.decode<Progress>(older_save(keys.map(key => (Text(key), copy solution))))
  expect lines(progress, :dwarf) == ["1: Checking…"]
  expect heading(:dwarf, rows_of(progress, :dwarf)) == "Red dwarf: 0 solved, 0 begun"
  check_all(edit progress)
  expect lines(progress, :dwarf) == ["1: Solved"] and lines(progress, :sun).is_empty()
}

type Kind = absent | cleared | begun | full_but_wrong | finished | too_short | given_changed

fn expect_next_unsolved(progress: Progress, solved: [Text]) {
  system = set_puzzle(:dwarf, 1)
  for after in 1..=24 {
    var next = after + 1
    while solved.has("{next}: Solved") { next += 1 }
    expect next_unsolved(progress, system, after) == Number.of(next)
  }
}

test "any mix of an older save's shells is listed as a plain model says" {
  var rng = random.new(each(1..=5)), shells = List<(Text, Text)>()
  var begun = List<Text>(), solved = List<Text>()

  // The save has them in the opposite order, and 9 comes before 10.
  for number in reverse 1..=24 {
    puzzle = set_puzzle(:dwarf, number).puzzle
    free = positions(puzzle.givens, :undecided)
    var marks = copy puzzle.solution
    match Kind.all[rng.below(Kind.all.size)] {
      :absent => continue
      :cleared => marks = copy puzzle.givens
      :begun => {
        for panel in free[1..] { marks[panel] = :undecided }
        begun.insert(0, "{number}: {free.size - 1} panels left")
      }
      :full_but_wrong => {
        marks[free[0]] = marks[free[0]].opposite()
        begun.insert(0, "{number}: 0 panels left")
      }
      :finished => solved.insert(0, "{number}: Solved")
      :too_short => marks.truncate(41)
      :given_changed => marks[positions(puzzle.givens, :solid)[0]] = Mark.open
    }

    shells.push(("dwarf-{number}", spell(marks)))
  }

  var progress = json.decode<Progress>(older_save(shells))
  expect_next_unsolved(progress, solved)
  check_all(edit progress)
  expect_next_unsolved(progress, solved)
  expect lines(progress, :dwarf) == begun + solved
  expect heading(:dwarf, rows_of(progress, :dwarf))
    == "Red dwarf: {solved.size} solved, {begun.size} begun"
}
