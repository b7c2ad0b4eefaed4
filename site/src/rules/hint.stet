// The next thing that a player who's stuck could work out.
import ./deduce { Reason, Step, is_reasoned, next_steps }
import ./game { Game }
import ./marks { keeps }

pub type Hint = mistake(panel: Size) | step(Step)

// Nothing sound follows from a wrong mark, so a mistake is pointed out before any step.
pub fn hint_for(game: Game) -> Hint? {
  spec solution = game.puzzle.solution
  claim (result is none) == (game.marks == solution)
  claim (result is some(:mistake(_))) == not keeps(solution, game.marks)
  claim if result is some(:mistake(panel)) {
    game.marks[panel] != :undecided and game.marks[panel] != solution[panel]
  }

  claim if result is some(:step(step)) {
    game.marks[step.panel] == :undecided and step.mark == solution[step.panel]
  }

  claim if result is some(:step(step)) {
    is_reasoned(game.puzzle.plan, game.marks, game.puzzle.most_layouts, step)
  }

  for panel, mark in game.marks {
    if mark != :undecided and mark != game.puzzle.solution[panel] { return :mistake(panel) }
  }

  steps = next_steps(game.puzzle.plan, game.marks, game.puzzle.most_layouts)
  :step(try steps.min_by(step => difficulty(step.reason)))
}

table difficulty(reason: Reason) -> Int {
  :breach(_, :too_many_windows) or :breach(_, :too_few_windows) => 0
  :breach(_, :dark_too_long) => 1
  else                       => 2
}

pub fn Hint.panel(self) -> Size {
  match self {
    :mistake(panel) => panel
    :step(step) => step.panel
  }
}

// The band whose clue the hint rests on.
pub fn Hint.band(self) -> Size? {
  :step(step) = self else return none
  match step.reason {
    :breach(band, _) | :layouts(band) => band
    :split => none
  }
}
