// A puzzle that's fit to be played. The setter may propose anything, and this file decides.
import ./deduce { deduce, is_stuck }
import ./marks { Mark, keeps }
import ./plan { Plan }

pub type Puzzle {
  pub readonly plan: Plan,
  // The panels that are already built when the player arrives.
  pub readonly givens: List<Mark>,
  pub readonly solution: List<Mark>,
  // How many of one band's layouts the player may have to compare.
  pub readonly most_layouts: Size,
}
  // It has a solution, and no other.
  claim @plan.is_solution(@solution) and keeps(@solution, @givens)
  claim every shell: List<Mark> {
    if @plan.is_solution(shell) and keeps(shell, @givens) { shell == @solution }
  }
  // Forced steps alone lead to it.
  claim @solution == deduce(@plan, @givens, @most_layouts)
  // It needs no guess: while a player's marks are right, some step that's left has a reason.
  claim every marks: List<Mark> {
    if keeps(marks, @givens) and keeps(@solution, marks) and marks != @solution {
      not is_stuck(@plan, marks, @most_layouts)
    }
  }
  // Some planet passes over each panel that's left to the player.
  claim every panel in 0..@givens.size {
    if @givens[panel] == :undecided { @plan.covers(panel) }
  }

pub fn Puzzle.of(take plan: Plan, take givens: List<Mark>, most_layouts: Size) -> Puzzle? {
  claim if result is some(puzzle) {
    puzzle.plan == plan and puzzle.givens == givens and puzzle.most_layouts == most_layouts
  }

  if givens.size != plan.panel_count() { return none }
  is_covered = every panel in 0..givens.size { givens[panel] != :undecided or plan.covers(panel) }
  if not is_covered { return none }
  solution = deduce(plan, givens, most_layouts)
  if not plan.is_solved_by(solution) { return none }
  Puzzle { plan, givens, solution, most_layouts }
}
