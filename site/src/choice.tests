pub fn dwarf(number: Number) -> Choice { Choice { star: :dwarf, number } }

expect Choice.read("giant", "12") == Choice { star: :giant, number: 12 }
expect Choice.read("sun", "999999") == Choice { star: :sun, number: 999_999 }
expect Choice.read("moon", "12") is none and Choice.read(none, "12") is none
expect Choice.read("sun", each("0", "-1", "1000000", "two", "")) is none
