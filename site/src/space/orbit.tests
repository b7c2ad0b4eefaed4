import math { tau }
import random
import ../rules/plan { is_closed_ring }
import ./point { on_shell, point }

// Follows the planet in small steps, and notes each panel that it comes over.
fn panels_passed(sphere: Sphere, orbit: Orbit) -> List<Size> {
  var passed = List<Size>()
  for step in 0..1000 {
    // An angle of 0 is on one of the sphere's mirror planes, where two panels can be equally near.
    angle = tau * (F64(step) + 0.5) / 1000.0
    panel = sphere.panel_at(orbit.point_at(angle))
    expect orbit.panel_at(sphere, angle) == panel
    if not passed.has(panel) { passed.push(panel) }
  }

  passed
}

test "a band is a closed ring of just the panels that its planet passes over, in order" {
  sphere = Sphere(each(2, 3, 4))
  var rng = random.new(1), tried = 0
  while tried < 10 {
    axis = on_shell(point(rng.normal(), rng.normal(), rng.normal()))
    orbit = Orbit.around(sphere, axis, 0.01) else continue
    tried += 1
    passed = panels_passed(sphere, orbit)
    start = orbit.panels.find(passed[0]) else panic("the planet starts outside its band")
    expect orbit.panels[start..] + orbit.panels[..start] == passed
    expect is_closed_ring(sphere.joins, orbit.panels)
  }
}

test "an orbit that grazes a corner is refused" {
  sphere = Sphere(2)
  axis = on_shell(sphere.panels[20].corners[0].cross(point(1.0, 2.0, 3.0)))
  expect Orbit.around(sphere, axis, 0.01) is none
}
