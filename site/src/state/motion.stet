// Everything that moves from one frame to the next.
import ../paint/shell { Look, look_of }
import ../paint/worlds { SkyTime }
import ../space/camera { Camera, Lens, Turn, facing, first_turn, front, spun }
import ../space/orbit { Orbit }
import ../space/point { Point, point }
import ./play

pub var turn = first_turn
pub var time = SkyTime {}

// How each panel looks just now, which lags a moment behind its mark.
pub var looks: List<Look> = []

pub fn camera_for(lens: Lens, width: F64, height: F64) -> Camera {
  Camera(lens, @turn, width, height, zoom: if lens == :globe { @time.zoom() } else { 1.0 })
}

// How fast the shell is coasting after a flick, in radians a second.
var drift = point(0.0, 0.0, 0.0)

// Where the shell is turning to by itself.
var goal: Turn? = none

pub fn hold() {
  @drift = point(0.0, 0.0, 0.0)
  @goal = none
}

pub fn glide_by(spin: Point) {
  next = spun(@goal else @turn, spin)
  hold()
  @goal = next
}

fn bring_to_front(place: Point) {
  hold()
  @goal = facing(@turn, place)
}

// Turns the shell to a panel, unless that's in plain view already.
pub fn show_panel(panel: Size) {
  center = play.system.sphere.panels[panel].center
  if center.dot(front(@goal else @turn)) < 0.55 { bring_to_front(center) }
}

// The first press shows a hint, and the second follows it.
pub fn press_hint() {
  if play.hint is not none { return play.follow_hint() }
  play.ask_for_hint()
  if play.hint is some(hint) {
    bring_to_front(play.system.sphere.panels[hint.panel()].center)
  }
}

// Chooses a band, and turns the shell just enough to run it across the middle.
pub fn show_band(band: Size) {
  play.choose_band(band)
  bring_to_front(play.system.orbits[band].point_near(front(@turn)))
}

pub fn spin_by(spin: Point) { @turn = spun(@turn, spin) }
pub fn is_coasting() -> Bool { @drift.length() > 0.3 }
pub fn coast(speed: Point) { @drift = speed }

// A puzzle opens with its first band chosen, so that band shouldn't be out at the edge.
fn opening_turn(orbit: Orbit) -> Turn {
  nearest = orbit.point_near(front(first_turn))
  if nearest.dot(front(first_turn)) > 0.9 { first_turn } else { facing(first_turn, nearest) }
}

task animate {
  restart on play.choice

  hold()
  @turn = opening_turn(play.system.orbits[0])
  @time = SkyTime {}
  @looks = play.game.marks.map(look_of)
  var last_frame = await Window.next_frame()
  loop {
    now = await Window.next_frame()

    // A hidden tab gets no frames, so a long gap counts as a short one.
    advance(min(now - last_frame, 100.0) / 1000.0)
    last_frame = now
  }
}

fn advance(seconds: F64) {
  // For someone who has asked for less motion, nothing drifts, and each change is over at once.
  if Window.matches_media("(prefers-reduced-motion: reduce)") {
    @drift = point(0.0, 0.0, 0.0)
    move_all(10.0)
  } else {
    @time.seconds += seconds * (1.0 + 2.0 * @time.dawn)
    move_all(seconds)
  }
}

fn move_all(seconds: F64) {
  move_shell(seconds)
  move_panels(seconds)
  @time.dawn = if play.is_solved {
    toward(@time.dawn, 1.0, seconds / 3.5)
  } else {
    toward(@time.dawn, 0.0, seconds * 2.0)
  }
}

fn move_shell(seconds: F64) {
  if @goal is some(goal) {
    has_arrived = (front(@turn) - front(goal)).length() < 0.002
    @turn = if has_arrived { goal } else { @turn.slerp(goal, 1.0 - (-8.0 * seconds).exp()) }
    if has_arrived { @goal = none }
  }

  if @drift.length() > 0.02 {
    spin_by(@drift * seconds)
    @drift = @drift * (-4.0 * seconds).exp()
  }
}

fn move_panels(seconds: F64) {
  for at, mark in play.game.marks {
    (now, wanted) = (@looks[at], look_of(mark))
    if now != wanted {
      step = seconds / 0.14
      @looks[at] = Look {
        solid: toward(now.solid, wanted.solid, step),
        open: toward(now.open, wanted.open, step),
      }
    }
  }
}

fn toward(now: F64, wanted: F64, step: F64) -> F64 { wanted.clamp(now - step, now + step) }
