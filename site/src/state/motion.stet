// Everything that moves from one frame to the next.
import ../paint/shell { Look, look_of }
import ../space/camera { first_turn, spun }
import ../space/point { Point, point }
import ./play

pub var turn = first_turn
pub var looks: List<Look> = play.game.marks.map(look_of)

// How fast the shell is coasting after a flick, in radians a second.
var drift = point(0.0, 0.0, 0.0)

pub fn hold() { @drift = point(0.0, 0.0, 0.0) }
pub fn spin_by(spin: Point) { @turn = spun(@turn, spin) }
pub fn coast(speed: Point) { @drift = speed }

task animate {
  var last_frame = await Window.next_frame()
  loop {
    now = await Window.next_frame()

    // A hidden tab gets no frames, so a long gap counts as a short one.
    advance(min(now - last_frame, 100.0) / 1000.0)
    last_frame = now
  }
}

fn advance(seconds: F64) {
  if @drift.length() > 0.02 {
    spin_by(@drift * seconds)
    @drift = @drift * (-4.0 * seconds).exp()
  }

  for at, mark in play.game.marks {
    (now, goal) = (@looks[at], look_of(mark))
    if now != goal {
      step = seconds / 0.14
      @looks[at] = Look {
        solid: toward(now.solid, goal.solid, step),
        open: toward(now.open, goal.open, step),
      }
    }
  }
}

fn toward(now: F64, goal: F64, step: F64) -> F64 { goal.clamp(now - step, now + step) }
