// The next thing that a player who's stuck could work out.
import ./clue { Breach, has_breach }
import ./daylight { gives }
import ./deduce { Reason, Step, is_reasoned, next_steps }
import ./game { Game }
import ./marks { Mark, completes, keeps, with_mark }
import ./plan { Band, Plan }

pub type Hint = mistake(panel: Size) | step(Step)

// `mark` is the one that avoids the breach, and a count that's at stake has nothing to spare.
pub spec fn is_at_limit(band: Band, marks: [Mark], breach: Breach, mark: Mark) -> Bool {
  ring = band.under(marks)
  match breach {
    :too_many_windows => mark == :solid and ring.count(it => it == :open) == band.clue.windows
    :too_few_windows => mark == :open and ring.count(it => it != :solid) == band.clue.windows
    :dark_too_long => mark == :open
    :no_room_for_dark => mark == :solid
  }
}

// Nothing sound follows from a wrong mark, so a mistake is pointed out before any step.
pub fn hint_for(game: Game) -> Hint? {
  spec solution = game.puzzle.solution
  claim terminates
  claim (result is none) == (game.marks == solution)
  claim (result is some(:mistake(_))) == not keeps(solution, game.marks)
  claim if result is some(:mistake(panel)) {
    game.marks[panel] != :undecided and game.marks[panel] != solution[panel]
  }

  claim if result is some(:step(step)) {
    game.marks[step.panel] == :undecided and step.mark == solution[step.panel]
  }

  claim if result is some(:step(step)) {
    is_reasoned(game.puzzle.plan, game.marks, game.puzzle.most_layouts, step)
  }

  // The hint's sentence takes these for granted, as in "Azure already has its 8 windows, so this
  // panel is solid".
  claim if result is some(:step(step)) and step.reason is :breach(band, breach) {
    is_at_limit(game.puzzle.plan.bands[band], game.marks, breach, step.mark)
  }

  for panel, mark in game.marks {
    if mark != :undecided and mark != game.puzzle.solution[panel] { return :mistake(panel) }
  }

  steps = next_steps(game.puzzle.plan, game.marks, game.puzzle.most_layouts)
  easiest = try steps.min_by(step => difficulty(step.reason))
  proof breach_is_new(game.puzzle.plan, game.marks, solution, game.puzzle.most_layouts, easiest)
  :step(easiest)
}

// Right marks have no breach, so the one that a step avoids would come from its own panel.
proof fn breach_is_new(plan: Plan, marks: [Mark], shell: [Mark], most_layouts: Size, step: Step) {
  require plan.is_solution(shell) and keeps(shell, marks)
  require is_reasoned(plan, marks, most_layouts, step)
  claim if step.reason is :breach(band, breach) {
    is_at_limit(plan.bands[band], marks, breach, step.mark)
  }

  :breach(index, breach) = step.reason else return
  band = plan.bands[index]
  prove completes(band.under(shell), band.under(marks)) and gives(band.under(shell), band.clue)
  prove not has_breach(band.under(marks), band.clue, breach)
}

table difficulty(reason: Reason) -> Int {
  :breach(_, :too_many_windows) or :breach(_, :too_few_windows) => 0
  :breach(_, :dark_too_long) => 1
  else                       => 2
}

pub fn Hint.panel(self) -> Size {
  match self {
    :mistake(panel) => panel
    :step(step) => step.panel
  }
}

// The solid panels that would be cut off, if the hint is that a window would cut the shell in two.
pub fn Hint.cut_off(self, game: Game) -> List<Size> {
  spec joins = game.puzzle.plan.joins
  claim every panel in result { game.marks[panel] == :solid }
  claim if self is :step(step)
      and is_reasoned(game.puzzle.plan, game.marks, game.puzzle.most_layouts, step) {
    result.is_empty() == (step.reason != :split or step.mark != :solid)
  }

  claim if self is :step(step) and not result.is_empty() {
    result == joins.strays(game.marks.with_item_at(step.panel, :open))
  }

  :step(Step { panel, mark: :solid, reason: :split }) = self else return []
  game.puzzle.plan.joins.strays(with_mark(game.marks, panel, :open))
}

// The band whose clue the hint rests on.
pub fn Hint.band(self) -> Size? {
  :step(step) = self else return none
  match step.reason {
    :breach(band, _) | :layouts(band) => band
    :split => none
  }
}
