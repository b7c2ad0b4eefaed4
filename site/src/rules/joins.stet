// Which panels touch, and whether the solid ones hold together.
import ./marks { Mark, completes, positions }

// For each panel, the panels that share an edge with it.
pub type Joins { pub readonly neighbors: List<List<Size>> }
  claim are_mutual(@neighbors)

fn are_mutual(neighbors: [List<Size>]) -> Bool {
  every panel in 0..neighbors.size {
    neighbors[panel].all(other => other < neighbors.size and neighbors[other].has(panel))
  }
}

pub fn Joins.of(take neighbors: List<List<Size>>) -> Joins? {
  if are_mutual(neighbors) { Joins { neighbors } } else { none }
}

pub fn Joins.panel_count(self) -> Size { @neighbors.size }

// `side` sorts the panels into two groups, and no solid panel touches a solid one of the other
// group.
pub spec fn Joins.is_clean_cut(self, shell: [Mark], side: [Bool]) -> Bool {
  side.size == @neighbors.size
    and shell.size == @neighbors.size
    and every panel in 0..@neighbors.size {
      every other in @neighbors[panel] {
        if shell[panel] == :solid and shell[other] == :solid { side[panel] == side[other] }
      }
    }
}

// This is what "connected" means: a clean cut always leaves all the solid panels on one side.
pub spec fn Joins.is_one_piece(self, shell: [Mark]) -> Bool {
  every side: List<Bool> {
    if @is_clean_cut(shell, side) {
      every a in 0..shell.size {
        every b in 0..shell.size {
          if shell[a] == :solid and shell[b] == :solid { side[a] == side[b] }
        }
      }
    }
  }
}

// `side` sorts the panels into two groups, and there's a window wherever the groups meet.
pub spec fn Joins.is_gap(self, marks: [Mark], side: [Bool]) -> Bool {
  side.size == @neighbors.size
    and marks.size == @neighbors.size
    and every panel in 0..@neighbors.size {
      every other in @neighbors[panel] {
        if marks[panel] != :open and marks[other] != :open { side[panel] == side[other] }
      }
    }
}

// Windows lie across every way from one panel to the other.
pub spec fn Joins.are_parted(self, marks: [Mark], a: Int, b: Int) -> Bool {
  0 <= a < marks.size
    and 0 <= b < marks.size
    and any side: List<Bool> { @is_gap(marks, side) and side[a] != side[b] }
}

// This is what "cut in two" means, whether or not the shell is finished.
pub spec fn Joins.is_cut(self, marks: [Mark]) -> Bool {
  any a in 0..marks.size {
    any b in 0..marks.size {
      marks[a] == :solid and marks[b] == :solid and @are_parted(marks, a, b)
    }
  }
}

// Whether the windows have already parted two solid panels, however the rest is decided.
pub fn Joins.is_split(self, marks: [Mark]) -> Bool {
  require marks.size == @neighbors.size
  claim result == @is_cut(marks)
  claim if result {
    every shell: List<Mark> { not (completes(shell, marks) and @is_one_piece(shell)) }
  }

  claim if not marks.has(:undecided) { result == not @is_one_piece(marks) }

  start = marks.find(:solid) else return false
  reached = @reach(marks, start)
  for panel, mark in marks {
    if mark == :solid and not reached[panel] {
      // What was reached is one side of the gap.
      prove @is_gap(marks, reached) and @are_parted(marks, start, panel)
      return true
    }
  }

  false
}

// For each panel, whether there's a way to it from `start` that crosses no window.
pub fn Joins.reach(self, marks: [Mark], start: Size) -> List<Bool> {
  require marks.size == @neighbors.size and start < marks.size and marks[start] != :open
  claim result.size == marks.size and result[start]
  claim every panel in 0..marks.size {
    if result[panel] { @has_spread(marks, result, panel) }
  }

  claim @is_attached(marks, result, start)
  claim @is_gap(marks, result)
  claim every panel in 0..marks.size { result[panel] == not @are_parted(marks, start, panel) }

  var reached = List.filled(marks.size, false), waiting: List<Size> = [start]
  reached[start] = true
  while waiting.pop() is some(panel) {
    invariant reached.size == marks.size and reached[start] and @is_attached(marks, reached, start)
    invariant every at in waiting { at < marks.size and reached[at] }
    invariant every at in 0..marks.size {
      if reached[at] { waiting.has(at) or @has_spread(marks, reached, at) }
    }

    decreases waiting.size + reached.count(it => not it)

    spec work_left = waiting.size + reached.count(it => not it)
    for done, other in @neighbors[panel] {
      invariant waiting.size + reached.count(it => not it) == work_left
      invariant reached.size == marks.size and reached[start] and reached[panel]
      invariant @is_attached(marks, reached, start)
      invariant every at in waiting { at < marks.size and reached[at] }
      invariant every at in 0..marks.size {
        if reached[at] and at != panel { waiting.has(at) or @has_spread(marks, reached, at) }
      }

      invariant every at in @neighbors[panel][..done] { marks[at] == :open or reached[at] }

      if marks[other] == :open or reached[other] { continue }
      reached[other] = true
      waiting.push(other)
    }
  }

  reached
}

spec fn Joins.has_spread(self, marks: [Mark], reached: [Bool], panel: Int) -> Bool {
  every other in @neighbors[panel] { marks[other] == :open or reached[other] }
}

// No window has been reached, and no gap parts `start` from what has.
spec fn Joins.is_attached(self, marks: [Mark], reached: [Bool], start: Int) -> Bool {
  (every panel in 0..marks.size {
    if reached[panel] { marks[panel] != :open }
  })
    and every side: List<Bool> {
      if @is_gap(marks, side) {
        every panel in 0..marks.size {
          if reached[panel] { side[panel] == side[start] }
        }
      }
    }
}

// How many solid panels the windows haven't parted from this one.
pub spec fn Joins.piece_size(self, marks: [Mark], panel: Int) -> Int {
  range_list(0, marks.size)
    .filter(at => marks.get(at) == :solid)
    .count(other => not @are_parted(marks, panel, other))
}

pub spec fn Joins.is_in_largest_piece(self, marks: [Mark], panel: Int) -> Bool {
  marks.get(panel) == :solid and every other in 0..marks.size {
    if marks[other] == :solid { @piece_size(marks, other) <= @piece_size(marks, panel) }
  }
}

// The solid panels that are cut off from the part of the shell that has the most of them.
pub fn Joins.strays(self, marks: [Mark]) -> List<Size> {
  require marks.size == @neighbors.size
  claim terminates
  claim result.is_empty() == not @is_cut(marks)
  claim every panel in result { panel < marks.size and marks[panel] == :solid }
  claim if marks.has(:solid) {
    any anchor in 0..marks.size {
      @is_in_largest_piece(marks, anchor) and every panel in 0..marks.size {
        result.has(panel) == (marks[panel] == :solid and @are_parted(marks, anchor, panel))
      }
    }
  }

  found = @find_largest_piece(marks) else return []
  reached = @reach(marks, found)
  positions(marks, :solid).filter(panel => not reached[panel])
}

// Gives one of the largest piece's solid panels. If pieces are tied, the last of them wins.
fn Joins.find_largest_piece(self, marks: [Mark]) -> Size? {
  proved require marks.size == @neighbors.size
  claim if result is some(panel) {
    @is_in_largest_piece(marks, panel)
  } else {
    not marks.has(:solid)
  }

  solid = positions(marks, :solid)
  var unseen = copy solid, largest: Size? = none, most = 0
  while unseen.first() is some(start) {
    invariant every panel in unseen { panel < marks.size and marks[panel] == :solid }
    invariant if largest is some(panel) {
      marks.get(panel) == :solid and most == @piece_size(marks, panel)
    } else {
      most == 0 and unseen == solid
    }

    invariant every panel in solid { unseen.has(panel) or @piece_size(marks, panel) <= most }
    decreases unseen.size

    reached = @reach(marks, start)
    size = solid.count(panel => reached[panel])
    prove size == @piece_size(marks, start)
    prove every panel in solid {
      if reached[panel] { @piece_size(marks, panel) == size }
    } by {
      same_piece(self, marks, start, panel)
    }

    if size >= most { (largest, most) = (start, size) }
    unseen.retain(panel => not reached[panel])
  }

  largest
}

proof fn same_piece(joins: Joins, marks: [Mark], a: Size, b: Size) {
  require a < marks.size and b < marks.size and not joins.are_parted(marks, a, b)
  claim joins.piece_size(marks, a) == joins.piece_size(marks, b)
}
