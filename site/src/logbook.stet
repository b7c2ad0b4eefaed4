// What the logbook lists, and in what words.
import ./choice { Choice, Number, last_number }
import ./progress { Progress, Standing }
import ./setter { Star, System }

pub data Row { key number: Number, standing: Standing }

table rank(standing: Standing) -> Int {
  :begun(_)  => 0
  :solved(_) => 1
  :unchecked => 2
}

// A star's begun shells and then its solved ones, each in order of number.
pub fn rows_of(progress: Progress, star: Star) -> List<Row> {
  claim every row in result {
    progress.standing(Choice { star, number: row.number }) == row.standing
  }

  claim every number: Number {
    if progress.standing(Choice { star, number }) is some(standing) {
      result.has(Row { number, standing })
    }
  }

  claim every at in 1..result.size {
    spec (above, below) = (result[at - 1], result[at])
    (rank(above.standing), above.number) <= (rank(below.standing), below.number)
  }

  var rows = List<Row>()
  numbers = progress.numbers_of(star)
  for number in numbers {
    invariant every done in numbers {
      if not _rest.has(done) and progress.standing(Choice { star, number: done }) is some(found) {
        rows.has(Row { number: done, standing: found })
      }
    }

    standing = progress.standing(Choice { star, number }) else continue
    rows.push(Row { number, standing })
  }

  rows.sort_by(row => (rank(row.standing), row.number))
  rows
}

pub fn heading(star: Star, rows: [Row]) -> Text {
  solved = rows.count(row => row.standing is :solved(_))
  "{star.label}: {solved} solved, {rows.count(row => row.standing is :begun(_))} begun"
}

pub fn describe(standing: Standing) -> Text {
  match standing {
    :begun(left) => "{left.with_noun("panel", "panels")} left"
    :solved(entry) => entry.verdict()
    :unchecked => "Checking…"
  }
}

// Reads what was typed in "Go to shell".
pub fn read_number(typed: Str) -> Number? {
  text = typed.trim()
  number = try text.replace(",", "").bytes.parse_digits(10)
  if text.has(',') and text != number.with_commas() { return none }
  Number.of(number)
}

// Whether one of the system's star's shells is solved, without waiting for it to be checked.
fn is_solved(progress: Progress, system: System, number: Number) -> Bool {
  choice = Choice { star: system.star, number }
  match progress.standing(choice) {
    some(:solved(_)) => true
    some(:unchecked) => progress.marks(choice) == system.solution_of(number)
    else => false
  }
}

// The shell that "Build another" opens.
pub fn next_unsolved(progress: Progress, system: System, after: Number) -> Number? {
  claim if result is some(next) { next > after and not is_solved(progress, system, next) }
  claim every number: Number {
    if number > after and not is_solved(progress, system, number) {
      result is some(next) and next <= number
    }
  }

  for number in after + 1..=last_number {
    if not is_solved(progress, system, number) { return number }
  }

  none
}

// This looks from the far end, so that drawing the button needn't check a long run of shells.
pub fn has_unsolved(progress: Progress, system: System, after: Number) -> Bool {
  claim result == (next_unsolved(progress, system, after) is not none)

  for number in reverse after + 1..=last_number {
    if not is_solved(progress, system, number) { return true }
  }

  false
}
