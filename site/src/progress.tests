expect Choice.read("giant", "12") == Choice { star: :giant, number: 12 }
expect Choice.read("sun", "999999") == Choice { star: :sun, number: 999_999 }
expect Choice.read("moon", "12") is none and Choice.read(none, "12") is none
expect Choice.read("sun", each("0", "-1", "1000000", "two", "")) is none

test "each star remembers its own number, and each puzzle its own marks" {
  var progress = Progress()
  (sun, giant) = (Choice { star: :sun, number: 4 }, Choice { star: :giant, number: 4 })
  progress.visit(sun)
  progress.keep(sun, [:solid, :open])
  expect progress.latest() == sun and progress.latest_of(:giant).number == 1
  expect progress.marks(sun) == [:solid, :open]
  expect progress.marks(giant).is_empty() and progress.marks(Choice { ..sun, number: 5 }).is_empty()
}

test "a save from an earlier visit still opens" {
  progress = json.decode<Progress>(
    `{"last_star":"sun","numbers":{"sun":12,"giant":3},"shells":{"sun-12":"#o.","giant-3":".o"}}`
  )
  expect progress.latest() == Choice { star: :sun, number: 12 }
  expect progress.marks(progress.latest()) == [:solid, :open, :undecided]
  expect progress.marks(progress.latest_of(:giant)) == [:undecided, :open]
}

type Event = visit | keep(List<Mark>)
type FewNumbers = Int where 1 <= it <= 3

test "progress agrees with a plain list of events" (events: List<(Star, FewNumbers, Event)>) {
  var progress = Progress(), visits = List<Choice>(), kept = List<(Choice, List<Mark>)>()
  for (star, number, event) in events {
    choice = Choice { star, number }
    match event {
      :visit => {
        progress.visit(choice)
        visits.push(choice)
      }
      :keep(marks) => {
        progress.keep(choice, marks)
        kept.push((choice, marks))
      }
    }
  }

  reloaded = json.decode<Progress>(json.encode(progress))
  expect reloaded.latest() == (visits.last() else Choice { star: :dwarf, number: 1 })
  for star in Star.all {
    expect reloaded.latest_of(star)
      == (visits.last_where(it => it.star == star) else Choice { star, number: 1 })
    for number in 1..=3 {
      choice = Choice { star, number }
      expect reloaded.marks(choice)
        == (kept.last_where(it => it.0 == choice).map(it => it.1) else [])
    }
  }
}

test "unsaved visits are made again on a newer save, except where another tab has been since" {
  var ours = Progress(), theirs = Progress()
  ours.visit(Choice { star: :giant, number: 2 })
  ours.visit(Choice { star: :sun, number: 3 })
  expect ours.redone_on(Progress(), Progress()) == ours

  theirs.visit(Choice { star: :giant, number: 7 })
  both = ours.redone_on(theirs, Progress())
  expect both.latest() == Choice { star: :giant, number: 7 } and both.latest_of(:sun).number == 3
}
