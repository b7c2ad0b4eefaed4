// The lemmas behind the solver's claims.
part of deduce

// A mark that leaves its band with no layout is in no solution.
proof fn no_solution_has(plan: Plan, marks: [Mark], index: Size, at: Size, wrong: Mark) {
  require marks.size == plan.panel_count() and index < plan.bands.size

  spec band = plan.bands[index]

  require at < band.panels.size
    and cannot_give(band.under(marks).with_item_at(at, wrong), band.clue)

  claim every shell: List<Mark> {
    if plan.is_solution(shell) and keeps(shell, marks) { shell[band.panels[at]] != wrong }
  } by {
    // A solution finishes the band and meets its clue, so it can only differ at the wrong mark.
    prove gives(band.under(shell), band.clue) and completes(band.under(shell), band.under(marks))
  }
}

// A player who is stuck has all of `before`. So they've taken its step too, or it would still be
// open to them.
proof fn step_is_within_reach(
  plan: Plan,
  givens: [Mark],
  most_layouts: Size,
  before: [Mark],
  goal: [Mark],
  step: Step,
) {
  require is_within_reach(plan, givens, most_layouts, before)
  require is_within_reach(plan, givens, most_layouts, goal) and goal.size == before.size
  require is_reasoned(plan, before, most_layouts, step) and is_forced(plan, before, step)
  claim is_within_reach(plan, givens, most_layouts, goal.with_item_at(step.panel, step.mark))

  prove every shell: List<Mark> {
    every marks: List<Mark> {
      if plan.is_solution(shell)
          and keeps(shell, marks)
          and keeps(marks, givens)
          and is_stuck(plan, marks, most_layouts) {
        keeps(marks, goal.with_item_at(step.panel, step.mark))
      }
    }
  } by {
    reason_lasts(plan, before, marks, shell, most_layouts, step)
  }
}

// More right marks never spoil a step's reason.
proof fn reason_lasts(
  plan: Plan,
  marks: [Mark],
  later: [Mark],
  shell: [Mark],
  most_layouts: Size,
  step: Step,
) {
  require plan.is_solution(shell) and keeps(shell, later) and keeps(later, marks)
  require is_reasoned(plan, marks, most_layouts, step)
  claim if later[step.panel] == :undecided { is_reasoned(plan, later, most_layouts, step) }

  wrong = step.mark.opposite()
  match step.reason {
    :breach(index, breach) => {
      band = plan.bands[index]
      (ring, later_ring) = (band.under(marks), band.under(later))
      prove every at in 0..ring.size {
        if has_breach(ring.with_item_at(at, wrong), band.clue, breach) {
          has_breach(later_ring.with_item_at(at, wrong), band.clue, breach)
        }
      } by {
        breach_lasts(
          ring.with_item_at(at, wrong),
          later_ring.with_item_at(at, wrong),
          band.clue,
          breach,
        )
      }
    }
    :split => cut_lasts(
      plan.joins,
      marks.with_item_at(step.panel, wrong),
      later.with_item_at(step.panel, wrong),
    )
    :layouts(index) => {
      band = plan.bands[index]
      layouts_narrow(
        band.under(marks),
        band.under(later),
        band.under(shell),
        band.clue,
        most_layouts,
        step.mark,
      )
    }
  }
}

proof fn breach_lasts(ring: [Mark], later: [Mark], clue: Daylight, breach: Breach) {
  require keeps(later, ring) and has_breach(ring, clue, breach)
  claim has_breach(later, clue, breach)
}

proof fn cut_lasts(joins: Joins, marks: [Mark], later: [Mark]) {
  require keeps(later, marks) and joins.is_cut(marks)
  claim joins.is_cut(later)
}

// As a ring is filled in toward `finished`, it only loses layouts, and it keeps that one.
proof fn layouts_narrow(
  ring: [Mark],
  later: [Mark],
  finished: List<Mark>,
  clue: Daylight,
  most: Size,
  agreed: Mark,
) {
  require keeps(later, ring) and completes(finished, later) and gives(finished, clue)
  claim later.count(mark => mark == :undecided) <= ring.count(mark => mark == :undecided)
  claim if has_few_layouts(ring, clue, most) { has_few_layouts(later, clue, most) }
  claim every at in 0..ring.size {
    if layouts_agree(ring, clue, at, agreed) { layouts_agree(later, clue, at, agreed) }
  }
}
