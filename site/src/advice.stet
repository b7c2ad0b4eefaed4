// What the page tells the player about a shell that's under way.
import ./planets { planet_of }
import ./rules/clue { Breach, is_plainly_broken, is_shortest_list, layouts, lists_layouts }
import ./rules/daylight { gives }
import ./rules/deduce { Step, is_reasoned }
import ./rules/game { Game, promise }
import ./rules/hint { Hint }
import ./rules/marks { Mark, completes }

// The first thing that's plainly wrong. If several bands are, `first_band` goes first.
pub fn warning(game: Game, first_band: Size) -> Text? {
  spec plan = game.puzzle.plan
  claim (result is not none)
    == (plan.joins.is_cut(game.marks)
      or any band in plan.bands { is_plainly_broken(band.under(game.marks), band.clue) })

  if broken_promise(game, first_band) is some(text) { return text }
  for band in 0..game.puzzle.plan.bands.size {
    if broken_promise(game, band) is some(text) { return text }
  }

  if not game.puzzle.plan.joins.is_split(game.marks) { return none }
  "The panels outlined in red are cut off. The solid panels have to form one shell."
}

fn broken_promise(game: Game, index: Size) -> Text? {
  band = game.puzzle.plan.bands[index]
  :broken(breach) = promise(band, game.marks) else return none
  name = planet_of(index).label
  windows = band.clue.windows.with_noun("window", "windows")
  dark = band.clue.longest_dark
  match breach {
    :too_many_windows => "{name} has more than its {windows}."
    :too_few_windows => "{name} has too few panels left for its {windows}."
    :dark_too_long => "{name} has a dark stretch that's longer than {dark}."
    :no_room_for_dark => "{name} has no room left for its dark stretch of {dark}."
  }
}

pub fn progress(game: Game) -> Text {
  left = game.marks.count(mark => mark == :undecided)
  if game.marks == game.puzzle.givens {
    "Choose a planet to see its band, and drag to turn the shell. "
      + "Click a panel to make it solid, and again to open it."
  } else {
    "{left.with_noun("panel", "panels")} left to decide."
  }
}

pub fn explain(game: Game, hint: Hint) -> Text {
  :step(step) = hint else return "This panel is marked wrongly."
  match step.reason {
    :breach(band, breach) => explain_breach(game, band, breach)
    :split if step.mark == :solid => "A window here would cut the shell in two, so it's solid."
    :split => "A solid panel here could never join the rest of the shell, so it's open."
    :layouts(band) => {
      ending = "the promise to {planet_of(band).label}, and this panel is {step.mark.name}"
      match ways_left(game, hint).size {
        1 => "Only one layout keeps {ending} in it."
        count => "Only {count} layouts keep {ending} in each."
      }
    }
  }
}

fn explain_breach(game: Game, band: Size, breach: Breach) -> Text {
  (name, clue) = (planet_of(band).label, game.puzzle.plan.bands[band].clue)
  (windows, dark) = (clue.windows.with_noun("window", "windows"), clue.longest_dark)
  match breach {
    :too_many_windows => "{name} already has its {windows}, so this panel is solid."
    :too_few_windows =>
      "{name} needs every panel that's left to get its {windows}, so this one is open."
    :dark_too_long =>
      "A solid panel here would give {name} a dark stretch longer than {dark}, so it's open."
    :no_room_for_dark =>
      "A window here would leave no room for {name}'s dark stretch of {dark}, so it's solid."
  }
}

// The layouts that a hint compares, if it's of that kind.
pub fn ways_left(game: Game, hint: Hint) -> List<List<Mark>> {
  claim if hint is :step(step)
      and step.reason is :layouts(_)
      and is_reasoned(game.puzzle.plan, game.marks, game.puzzle.most_layouts, step) {
    1 <= result.size <= game.puzzle.most_layouts
  }

  // The player is shown these as the only ways to keep the promise.
  claim if hint is :step(step) and step.reason is :layouts(index) {
    spec band = game.puzzle.plan.bands[index]
    lists_layouts(result, band.under(game.marks), band.clue)
      and result.all_distinct(way => way)
      and every way in result {
        completes(way, band.under(game.marks)) and gives(way, band.clue)
      }
  }

  :step(Step { reason: :layouts(index), .. }) = hint else return []
  band = game.puzzle.plan.bands[index]
  ring = band.ring(game.marks)
  ways = layouts(ring, band.clue)
  proof is_shortest_list(ways, ring, band.clue, game.puzzle.most_layouts)
  ways
}
