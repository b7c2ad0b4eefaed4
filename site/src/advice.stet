// What the page tells the player about a shell that's under way.
import ./planets { planet_of }
import ./rules/game { Game, promise }

// The first thing that's plainly wrong. If several bands are, `first_band` goes first.
pub fn warning(game: Game, first_band: Size) -> Text? {
  if broken_promise(game, first_band) is some(text) { return text }
  for band in 0..game.puzzle.plan.bands.size {
    if broken_promise(game, band) is some(text) { return text }
  }

  if not game.puzzle.plan.joins.is_split(game.marks) { return none }
  "The panels outlined in red are cut off. The solid panels have to form one shell."
}

fn broken_promise(game: Game, index: Size) -> Text? {
  band = game.puzzle.plan.bands[index]
  :broken(breach) = promise(band, game.marks) else return none
  name = planet_of(index).label
  windows = band.clue.windows.with_noun("window", "windows")
  dark = band.clue.longest_dark
  match breach {
    :too_many_windows => "{name} has more than its {windows}."
    :too_few_windows => "{name} has too few panels left for its {windows}."
    :dark_too_long => "{name} has a dark stretch that's longer than {dark}."
    :no_room_for_dark => "{name} has no room left for its dark stretch of {dark}."
  }
}

pub fn progress(game: Game) -> Text {
  left = game.marks.count(mark => mark == :undecided)
  if game.marks == game.puzzle.givens {
    "Drag to turn the shell. Click a blue panel to make it solid, and again to open it."
  } else {
    "{left.with_noun("panel", "panels")} left to decide."
  }
}
