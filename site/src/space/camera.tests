import ./sphere { Sphere }

fn turn_of(x: i8, y: i8, z: i8) -> Turn {
  Quat.from_rotation_vector(point(F64(x), F64(y), F64(z)) / 7.0)
}

fn camera(lens: Lens, turn: Turn) -> Camera { Camera(lens, turn, 400.0, 200.0, zoom: lens.room) }

test "up and right are the same way on the globe and on the map" {
  expect camera(:globe, Quat.identity()).on_screen(point(0.6, 0.0, 0.8))
    == Vec2 { x: 260.0, y: 100.0 }
  expect camera(:globe, Quat.identity()).on_screen(point(0.0, 0.6, 0.8))
    == Vec2 { x: 200.0, y: 40.0 }
  behind = camera(:map, Quat.identity()).on_screen(point(0.6, 0.0, -0.8))
  expect behind.x > 230.0 and behind.y == 100.0
}

test "each panel is in plain view on the globe or the map" (x: i8, y: i8, z: i8) {
  (globe, map) = (camera(:globe, turn_of(x, y, z)), camera(:map, turn_of(x, y, z)))
  for panel in Sphere(2).panels {
    expect globe.turned(panel.center).z > 0.3 or map.shows(panel.center)
  }
}

test "the point under a pixel is the one that's drawn there" (lens: Lens, x: i8, y: i8, z: i8) {
  seen = camera(lens, turn_of(x, y, z))
  for panel in Sphere(2).panels {
    pixel = seen.on_screen(panel.center)
    if (pixel - seen.middle).length() > 99.9 { continue }
    found = seen.point_under(pixel) else panic("a point in view is on the disk")
    expect (found - panel.center).length() < 0.0001
  }
}

expect camera(:globe, Quat.identity()).point_under(Vec2 { x: 301.0, y: 100.0 }) is none

test "the middle of either disk follows a drag" (lens: Lens, x: i8, y: i8, z: i8) {
  before = camera(lens, turn_of(x, y, z))
  held = before.point_under(before.middle) else panic("the middle is on the disk")
  after = camera(lens, spun(turn_of(x, y, z), before.spin_for(8.0, -5.0)))
  expect (after.on_screen(held) - Vec2 { x: 208.0, y: 95.0 }).length() < 0.1
}

test "any point can be brought to the front" (x: i8, y: i8, z: i8) {
  place = each(point(0.0, 0.0, -1.0), point(0.6, 0.8, 0.0))
  expect (front(facing(turn_of(x, y, z), place)) - place).length() < 0.0001
}
