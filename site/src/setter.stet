// Makes puzzles. It hides a shell, picks orbits that cover it, and then gives away only the panels
// that the player couldn't do without.
import json { Json }
import random { Rng }
import ./rules/daylight { measure }
import ./rules/deduce { deduce }
import ./rules/joins { Joins }
import ./rules/marks { Mark, with_mark }
import ./rules/plan { Band, Plan }
import ./rules/puzzle { Puzzle }
import ./space/orbit { Orbit }
import ./space/point { on_shell, point }
import ./space/sphere { Sphere }

// The clearance is how near an orbit may come to a panel's corner, where the shell's radius is 1.
pub table Star | label: Str   | steps: Size | planets: Size | most_layouts: Size | clearance: F64 {
  dwarf        | "Red dwarf"  | 2           | 5             | 0                  | 0.065
  sun          | "Yellow sun" | 3           | 8             | 3                  | 0.026
  giant        | "Blue giant" | 4           | 11            | 5                  | 0.019
}

pub Star is Json

// A puzzle, and where its panels and planets are. Each band has the orbit with the same index.
pub data System { star: Star, sphere: Sphere, orbits: List<Orbit>, puzzle: Puzzle }

// The same star and number always give the same puzzle.
pub fn set_puzzle(star: Star, number: Int) -> System {
  // These are the limits that README.md gives, so they aren't read from the table.
  claim result.puzzle.most_layouts == match star {
    :dwarf => 0
    :sun => 3
    :giant => 5
  }

  claim result.puzzle.plan.bands.size == star.planets
  claim result.star == star and result.puzzle.plan.joins == result.sphere.joins
  claim result.orbits.size == result.puzzle.plan.bands.size
  claim every at, band in result.puzzle.plan.bands { band.panels == result.orbits[at].panels }

  var rng = random.stream(number, Int(star))
  sphere = Sphere(star.steps)
  hidden = random_shell(sphere.joins, edit rng)
  orbits = pick_orbits(sphere, star, edit rng)
  bands = orbits.map(orbit => band_under(orbit, hidden))
  plan = Plan.of(sphere.joins, bands) else panic("an orbit's band is a closed ring")
  givens = fewest_givens(plan, hidden, star.most_layouts, edit rng)
  puzzle = Puzzle.of(plan, givens, star.most_layouts) else panic("each given was safe to take away")
  System { star, sphere, orbits, puzzle }
}

// The solution of any of this star's puzzles. It's far quicker than setting that puzzle.
pub fn System.solution_of(self, number: Int) -> List<Mark> {
  var rng = random.stream(number, Int(@star))
  random_shell(@sphere.joins, edit rng)
}

fn shuffled(count: Size, edit rng: Rng) -> List<Size> {
  var order: List<Size> = List.filled_by(count, at => at)
  rng.shuffle(edit order)
  order
}

// With this many windows the shell is lacy enough that keeping it in one piece is a real clue.
const open_percent = 48

// Opens windows at random, passing over any that would break the shell in two.
fn random_shell(joins: Joins, edit rng: Rng) -> List<Mark> {
  var shell = List.filled(joins.panel_count(), Mark.solid)
  for panel in shuffled(shell.size, edit rng) {
    if shell.count(mark => mark == :open) * 100 >= shell.size * open_percent { break }
    opened = with_mark(shell, panel, :open)
    if not joins.is_split(opened) { shell = opened }
  }

  shell
}

fn band_under(orbit: Orbit, shell: [Mark]) -> Band {
  Band { panels: orbit.panels, clue: measure(orbit.panels.map(panel => shell[panel])) }
}

// This is the cosine of about 25°. Orbits that are any closer are hard to tell apart.
const most_alike = 0.9

// Picks each orbit to pass over as much fresh shell as it can.
fn pick_orbits(sphere: Sphere, star: Star, edit rng: Rng) -> List<Orbit> {
  claim result.size == star.planets

  var candidates = clear_orbits(sphere, star.clearance, edit rng)
  var picked = List<Orbit>(), crossings = List.filled(sphere.panels.size, 0)
  while picked.size < star.planets {
    best = copy candidates.min_by(orbit => crowding(orbit, crossings))
      else panic("there's room for every planet")
    for panel in best.panels { crossings[panel] += 1 }
    candidates.retain(orbit => orbit.axis.dot(best.axis).abs() < most_alike)
    picked.push(best)
  }

  picked
}

// How many bands already cross this one's panels, on average.
fn crowding(orbit: Orbit, crossings: [Int]) -> F64 {
  F64(orbit.panels.sum(panel => crossings[panel])) / F64(orbit.panels.size)
}

// Orbits at random tilts that keep well clear of the panels' corners.
fn clear_orbits(sphere: Sphere, clearance: F64, edit rng: Rng) -> List<Orbit> {
  var orbits = List<Orbit>()
  while orbits.size < 150 {
    axis = point(rng.float() - 0.5, rng.float() - 0.5, rng.float() - 0.5)
    if not (0.1 < axis.length() < 0.5) { continue }
    if Orbit.around(sphere, on_shell(axis), clearance) is some(orbit) { orbits.push(orbit) }
  }

  orbits
}

// Starts with the whole shell given, and takes away each panel that can then still be deduced.
fn fewest_givens(plan: Plan, hidden: [Mark], most_layouts: Size, edit rng: Rng) -> List<Mark> {
  var givens = hidden.list()
  for panel in shuffled(givens.size, edit rng) {
    if not plan.covers(panel) { continue }
    fewer = with_mark(givens, panel, :undecided)
    if deduce(plan, fewer, most_layouts) == hidden { givens = fewer }
  }

  givens
}
