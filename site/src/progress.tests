expect Choice.read("giant", "12") == Choice { star: :giant, number: 12 }
expect Choice.read("moon", "12") is none and Choice.read(none, "12") is none
expect Choice.read("sun", each("0", "-1", "1000000", "two", "")) is none

test "each star remembers its own number, and each puzzle its own marks" {
  var progress = Progress()
  (sun, giant) = (Choice { star: :sun, number: 4 }, Choice { star: :giant, number: 4 })
  progress.visit(sun)
  progress.keep(sun, [:solid, :open])
  expect progress.latest() == sun and progress.latest_of(:giant).number == 1
  expect progress.marks(sun) == [:solid, :open]
  expect progress.marks(giant).is_empty() and progress.marks(Choice { ..sun, number: 5 }).is_empty()
}
