import vectors { Vec3 }

// The star is at the origin, and the shell's radius is 1.
pub type Point = Vec3<F64>

pub fn point(x: F64, y: F64, z: F64) -> Point { Vec3 { x, y, z } }

// The point of the shell that's in this direction from the star.
pub fn on_shell(direction: Point) -> Point {
  direction.normalize() else panic("the star itself has no direction")
}
