// Solves a puzzle as a person would, by steps that each have a reason. It never guesses.
import ./clue {
  Breach, cannot_give, find_breach, has_breach, has_few_layouts, is_plainly_broken,
  is_shortest_list, layouts, layouts_agree,
}
import ./daylight { Daylight, gives }
import ./joins { Joins }
import ./marks { Mark, completes, keeps, positions, with_mark }
import ./plan { Band, Plan }

part proofs/deduce

pub type Reason =
  // The other mark would plainly break this band's clue.
  | breach(band: Size, breach: Breach)
  // The other mark would leave the solid panels in two pieces.
  | split
  // This band has only a few layouts left, and they all agree.
  | layouts(band: Size)

pub data Step { panel: Size, mark: Mark, reason: Reason }

const decisions = [Mark.solid, Mark.open]

// Nobody is asked to list a band's layouts while it has more undecided panels than this.
const most_undecided_to_list = 8

// The step decides a new panel, and every solution that follows from `marks` agrees with it.
pub spec fn is_forced(plan: Plan, marks: [Mark], step: Step) -> Bool {
  step.panel < marks.size
    and marks[step.panel] == :undecided
    and step.mark != :undecided
    and every shell: List<Mark> {
      if plan.is_solution(shell) and keeps(shell, marks) { shell[step.panel] == step.mark }
    }
}

// The step decides a new panel, and the reason that it gives is true. This is what it means to take
// a step without guessing.
pub spec fn is_reasoned(plan: Plan, marks: [Mark], most_layouts: Int, step: Step) -> Bool {
  marks.size == plan.panel_count()
    and step.panel < marks.size
    and marks[step.panel] == :undecided
    and step.mark != :undecided
    and match step.reason {
      :breach(band, breach) =>
        band < plan.bands.size and avoids_breach(plan.bands[band], marks, step, breach)
      :split => plan.joins.is_cut(marks.with_item_at(step.panel, step.mark.opposite()))
      :layouts(band) =>
        band < plan.bands.size and follows_layouts(plan.bands[band], marks, step, most_layouts)
    }
}

pub spec fn avoids_breach(band: Band, marks: [Mark], step: Step, breach: Breach) -> Bool {
  any at in 0..band.panels.size {
    band.panels[at] == step.panel
      and has_breach(band.under(marks).with_item_at(at, step.mark.opposite()), band.clue, breach)
  }
}

// The 8 is README.md's, so it isn't taken from the code's constant.
pub spec fn follows_layouts(band: Band, marks: [Mark], step: Step, most_layouts: Int) -> Bool {
  ring = band.under(marks)
  ring.count(mark => mark == :undecided) <= 8
    and has_few_layouts(ring, band.clue, most_layouts)
    and any at in 0..band.panels.size {
      band.panels[at] == step.panel and layouts_agree(ring, band.clue, at, step.mark)
    }
}

// No panel can be decided without guessing.
pub spec fn is_stuck(plan: Plan, marks: [Mark], most_layouts: Int) -> Bool {
  every step: Step { not is_reasoned(plan, marks, most_layouts, step) }
}

// A player who starts from `givens` and makes no mistake can't get stuck without all of `goal`,
// whichever panels they find first.
pub spec fn is_within_reach(plan: Plan, givens: [Mark], most_layouts: Int, goal: [Mark]) -> Bool {
  every shell: List<Mark> {
    every marks: List<Mark> {
      if plan.is_solution(shell)
          and keeps(shell, marks)
          and keeps(marks, givens)
          and is_stuck(plan, marks, most_layouts) {
        keeps(marks, goal)
      }
    }
  }
}

// Takes steps until there are none left. The solver compares at most `most_layouts` of one band.
pub fn deduce(plan: Plan, givens: [Mark], most_layouts: Size) -> List<Mark> {
  require givens.size == plan.panel_count()
  claim terminates
  claim keeps(result, givens)
  claim every shell: List<Mark> {
    if plan.is_solution(shell) and keeps(shell, givens) { keeps(shell, result) }
  }

  claim is_stuck(plan, result, most_layouts)
  claim is_within_reach(plan, givens, most_layouts, result)

  var marks = givens.list()
  loop {
    // The solver never gets ahead of what a player can work out.
    invariant is_within_reach(plan, givens, most_layouts, marks)
    decreases marks.count(mark => mark == :undecided)

    steps = next_steps(plan, marks, most_layouts)
    if steps.is_empty() { return marks }
    spec before = marks
    for done, step in steps {
      invariant if done == 0 {
        marks == before
      } else {
        marks.count(mark => mark == :undecided) < before.count(mark => mark == :undecided)
      }

      proof step_is_within_reach(plan, givens, most_layouts, before, marks, step)
      marks[step.panel] = step.mark
    }
  }
}

// The steps that can be taken now, of the easiest kind that there is.
pub fn next_steps(plan: Plan, marks: [Mark], most_layouts: Size) -> List<Step> {
  require marks.size == plan.panel_count()
  claim every step in result { is_forced(plan, marks, step) }
  claim every step in result { is_reasoned(plan, marks, most_layouts, step) }
  claim result.is_empty() == is_stuck(plan, marks, most_layouts)

  var steps = List<Step>()
  for band in 0..plan.bands.size {
    invariant every step: Step {
      if step.reason is :breach(of, _) and of < band and is_reasoned(plan, marks, 0, step) {
        not steps.is_empty()
      }
    }

    steps.append(breach_steps(plan, marks, band))
  }

  if steps.is_empty() { steps = split_steps(plan, marks) }
  if steps.is_empty() {
    for band in 0..plan.bands.size {
      invariant every step: Step {
        if step.reason is :layouts(of)
            and of < band
            and is_reasoned(plan, marks, most_layouts, step) {
          not steps.is_empty()
        }
      }

      steps.append(layout_steps(plan, marks, band, most_layouts))
    }
  }

  steps
}

fn breach_steps(plan: Plan, marks: [Mark], index: Size) -> List<Step> {
  proved require marks.size == plan.panel_count() and index < plan.bands.size
  claim every step in result { is_forced(plan, marks, step) }
  claim every step in result { is_reasoned(plan, marks, 0, step) }
  claim every step: Step {
    if step.reason is :breach(of, _) and of == index and is_reasoned(plan, marks, 0, step) {
      not result.is_empty()
    }
  }

  band = plan.bands[index]
  ring = band.ring(marks)
  var steps = List<Step>()
  undecided = positions(ring, :undecided)
  for done, at in undecided {
    invariant if steps.is_empty() {
      every earlier in undecided[..done] {
        not is_plainly_broken(ring.with_item_at(earlier, :solid), band.clue)
          and not is_plainly_broken(ring.with_item_at(earlier, :open), band.clue)
      }
    }

    spec had_none = steps.is_empty()
    for tried, wrong in decisions {
      invariant if steps.is_empty() {
        had_none and every i in 0..tried {
          not is_plainly_broken(ring.with_item_at(at, decisions[i]), band.clue)
        }
      }

      breach = find_breach(with_mark(ring, at, wrong), band.clue) else continue
      proof no_solution_has(plan, marks, index, at, wrong)
      steps.push(Step {
        panel: band.panels[at],
        mark: wrong.opposite(),
        reason: :breach(index, breach),
      })
    }
  }

  steps
}

fn split_steps(plan: Plan, marks: [Mark]) -> List<Step> {
  proved require marks.size == plan.panel_count()
  claim every step in result { is_forced(plan, marks, step) }
  claim every step in result { is_reasoned(plan, marks, 0, step) }
  claim every step: Step {
    if step.reason == :split and is_reasoned(plan, marks, 0, step) { not result.is_empty() }
  }

  var steps = List<Step>()
  undecided = positions(marks, :undecided)
  for done, panel in undecided {
    invariant if steps.is_empty() {
      every earlier in undecided[..done] {
        not plan.joins.is_cut(marks.with_item_at(earlier, :solid))
          and not plan.joins.is_cut(marks.with_item_at(earlier, :open))
      }
    }

    for wrong in decisions {
      if plan.joins.is_split(with_mark(marks, panel, wrong)) {
        steps.push(Step { panel, mark: wrong.opposite(), reason: :split })
      }
    }
  }

  steps
}

fn layout_steps(plan: Plan, marks: [Mark], index: Size, most_layouts: Size) -> List<Step> {
  proved require marks.size == plan.panel_count() and index < plan.bands.size
  claim every step in result { is_forced(plan, marks, step) }
  claim every step in result { is_reasoned(plan, marks, most_layouts, step) }
  claim every step: Step {
    if step.reason == :layouts(index) and is_reasoned(plan, marks, most_layouts, step) {
      not result.is_empty()
    }
  }

  band = plan.bands[index]
  ring = band.ring(marks)
  undecided = positions(ring, :undecided)
  if undecided.size > most_undecided_to_list { return [] }
  ways = layouts(ring, band.clue)
  proof is_shortest_list(ways, ring, band.clue, most_layouts)
  if not (1 <= ways.size <= most_layouts) { return [] }

  var steps = List<Step>()
  for done, at in undecided {
    invariant every earlier in undecided[..done] {
      every agreed: Mark {
        if layouts_agree(ring, band.clue, earlier, agreed) { not steps.is_empty() }
      }
    }

    mark = ways[0][at]
    prove every agreed: Mark {
      if layouts_agree(ring, band.clue, at, agreed) {
        every way in ways { way[at] == agreed }
      }
    }

    if ways.all(way => way[at] == mark) {
      steps.push(Step { panel: band.panels[at], mark, reason: :layouts(index) })
    }
  }

  steps
}
