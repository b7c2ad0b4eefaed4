import ./rules/marks { parse }

const sun = Choice { star: :sun, number: 999_999 }

expect query_for(sun, parse("#..o"), parse("#..o")) == "?star=sun&shell=999999"
expect query_for(sun, parse("#o.o"), parse("#..o")) == "?star=sun&shell=999999&marks=souo"

expect read_marks("souo", parse("#..o")) == parse("#o.o")

test "marks don't fit if they're too few or too many, aren't s, o or u, or change a given" {
  letters = each("", "sou", "souou", "sxuo", "sOuo", "s#.o", "so o", "séo", "oouo", "uouo", "sous")
  expect read_marks(letters, parse("#..o")) is none
}

test "a link's marks read back as they were copied" (panels: List<(Mark, Bool)>) {
  marks = panels.map(((mark, _)) => mark)
  givens = panels.map(((mark, is_given)) => if is_given { mark } else { Mark.undecided })
  (_, letters) = query_for(sun, marks, givens).cut_text("&marks=")
  expect if letters is some(it) { read_marks(it, givens) == marks } else { marks == givens }
}
