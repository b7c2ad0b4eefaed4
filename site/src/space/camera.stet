// How the shell is turned, and where its points fall on the screen.
import vectors { Vec2 }
import extra/space { Mat3, Quat }
import ./point { Point, point }

// After a turn, x is to the right, y is up and z is toward the player.
pub type Turn = Quat<F64>

// The shell starts a little askew, so that it looks like a ball and not a badge.
pub const first_turn: Turn = Quat.from_rotation_vector(point(0.35, -0.25, 0.1))

// A position on a canvas, in CSS pixels from its top left corner.
pub type Pixel = Vec2<F64>

// The map shows the far side as if the near side were glass, so a band that goes over the globe's
// edge comes onto the map from the same direction.
// The room is the canvas's shorter side, in the disk's diameters. The globe leaves some for
// planets.
pub table Lens | room: F64 {
  globe        | 1.25
  map          | 1.02
}

// The map reaches this many radians from its middle. That's past the globe's edge, where panels are
// too thin to read.
const map_reach = 1.9

// One canvas's view of the shell, which is a disk.
pub type Camera {
  pub readonly lens: Lens,
  pub readonly middle: Pixel,
  pub readonly radius: F64,
  rotation: Mat3<F64>,
}

pub fn Camera.new(lens: Lens, turn: Turn, width: F64, height: F64, zoom: F64 = 1.0) -> Camera {
  Camera {
    lens,
    middle: Vec2 { x: width / 2.0, y: height / 2.0 },
    radius: max(min(width, height), 1.0) / 2.0 / lens.room * zoom,
    rotation: Mat3.from_quat(turn),
  }
}

pub fn Camera.turned(self, place: Point) -> Point { @rotation.apply(place) }

// Where any point in space is, when it's seen straight on.
pub fn Camera.in_space(self, place: Point) -> Pixel {
  seen = @turned(place)
  @pixel(seen.x, seen.y)
}

fn Camera.pixel(self, x: F64, y: F64) -> Pixel {
  Vec2 { x: @middle.x + x * @radius, y: @middle.y - y * @radius }
}

// Whether a point of the shell is in view.
pub fn Camera.shows(self, place: Point) -> Bool {
  match @lens {
    :globe => @turned(place).z > 0.0
    :map => -@turned(place).z > map_reach.cos()
  }
}

// Where a point of the shell is drawn. One that's out of view is put on the disk's edge, which cuts
// a panel off neatly there.
pub fn Camera.on_screen(self, place: Point) -> Pixel {
  seen = @turned(place)
  across = seen.xy().length()
  distance = match @lens {
    :globe => if seen.z > 0.0 { across } else { 1.0 }
    :map => min(across.atan2(-seen.z) / map_reach, 1.0)
  }

  direction = seen.xy().normalize() else Vec2 { x: 1.0, y: 0.0 }
  @pixel(direction.x * distance, direction.y * distance)
}

// The point of the shell that's drawn at this pixel, if there is one.
pub fn Camera.point_under(self, pixel: Pixel) -> Point? {
  offset = Vec2 { x: pixel.x - @middle.x, y: @middle.y - pixel.y } / @radius
  distance = offset.length()
  if distance > 1.0 { return none }
  (across, z) = match @lens {
    :globe => (distance, (1.0 - distance * distance).sqrt())
    :map => ((distance * map_reach).sin(), -(distance * map_reach).cos())
  }

  flat = offset.normalize_or_zero() * across
  @rotation.transpose().apply(point(flat.x, flat.y, z))
}

// The rotation that makes the middle of the disk follow a drag, as an axis whose length is the
// angle.
pub fn Camera.spin_for(self, dx: F64, dy: F64) -> Point {
  point(dy, dx, 0.0) * (if @lens == :globe { 1.0 } else { -map_reach }) / @radius
}

pub fn spun(turn: Turn, spin: Point) -> Turn {
  Quat.from_rotation_vector(spin).times(turn).normalize() else turn
}

// The least turn from this one that brings a point of the shell round to face the player.
pub fn facing(turn: Turn, place: Point) -> Turn {
  (Quat.rotation_between(turn.rotate(place), point(0.0, 0.0, 1.0)) else return turn).times(turn)
}

// The point of the shell that faces the player.
pub fn front(turn: Turn) -> Point { turn.inverse().rotate(point(0.0, 0.0, 1.0)) }
