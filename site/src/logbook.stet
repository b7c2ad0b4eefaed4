// What the logbook lists, and in what words.
import ./progress { Choice, Number, Progress, Standing }
import ./setter { Star }

pub data Row { key number: Number, standing: Standing }

table rank(standing: Standing) -> Int {
  :begun(_)  => 0
  :solved(_) => 1
  :unchecked => 2
}

// A star's begun shells and then its solved ones, each in order of number.
pub fn rows_of(progress: Progress, star: Star) -> List<Row> {
  claim every row in result {
    progress.standing(Choice { star, number: row.number }) == row.standing
  }

  claim every at in 1..result.size {
    spec (above, below) = (result[at - 1], result[at])
    (rank(above.standing), above.number) <= (rank(below.standing), below.number)
  }

  var rows = List<Row>()
  for number in progress.numbers_of(star) {
    standing = progress.standing(Choice { star, number }) else continue
    rows.push(Row { number, standing })
  }

  rows.sort_by(row => (rank(row.standing), row.number))
  rows
}

pub fn heading(star: Star, rows: [Row]) -> Text {
  solved = rows.count(row => row.standing is :solved(_))
  "{star.label}: {solved} solved, {rows.count(row => row.standing is :begun(_))} begun"
}

pub fn describe(standing: Standing) -> Text {
  match standing {
    :begun(left) => "{left.with_noun("panel", "panels")} left"
    :solved(entry) => entry.verdict()
    :unchecked => "Checking…"
  }
}

// Reads what was typed in "Go to shell".
pub fn read_number(typed: Str) -> Number? {
  text = typed.trim()
  number = try text.replace(",", "").bytes.parse_digits(10)
  if text.has(',') and text != number.with_commas() { return none }
  Number.of(number)
}
