// A planet's orbit, which is a circle around the star, and the band of panels beneath it.
import ./point { Point }
import ./sphere { Panel, Sphere }

// The planet goes counterclockwise around `axis`, and passes over `panels` in that order.
pub data Orbit { axis: Point, panels: List<Size> }

// Gives none if the orbit passes within `clearance` of a corner, where the player couldn't see
// which panels it crosses.
pub fn Orbit.around(sphere: Sphere, axis: Point, clearance: F64) -> Orbit? {
  require clearance > 0.0

  for panel in sphere.panels {
    if panel.corners.any(corner => corner.dot(axis).abs() < clearance) { return none }
  }

  first = try sphere.panels.find_where(panel => exit_edge(panel, axis) is not none)
  var panels: List<Size> = [first], at = first
  loop {
    edge =
      exit_edge(sphere.panels[at], axis) else panic("an orbit leaves each panel that it enters")
    at = sphere.joins.neighbors[at][edge]
    if at == first { return Orbit { axis, panels } }
    panels.push(at)
  }
}

// The planet leaves by the edge that starts on its right and ends on its left.
fn exit_edge(panel: Panel, axis: Point) -> Size? {
  sides = panel.corners.size
  for edge, end in panel.corners {
    start = panel.corners[(edge + sides - 1) % sides]
    if start.dot(axis) < 0.0 and end.dot(axis) > 0.0 { return edge }
  }

  none
}

// The point of the shell that's under the planet, `angle` radians along its orbit.
pub fn Orbit.point_at(self, angle: F64) -> Point {
  start = @axis.unit_perpendicular() else panic("an axis has a length")
  start * angle.cos() + @axis.cross(start) * angle.sin()
}

// The panel that's under the planet there.
pub fn Orbit.panel_at(self, sphere: Sphere, angle: F64) -> Size {
  below = @point_at(angle)
  @panels.max_by(panel => sphere.panels[panel].center.dot(below)) else panic("a band isn't empty")
}

// The point of the orbit that's nearest to `target`.
pub fn Orbit.point_near(self, target: Point) -> Point {
  (target - @axis * target.dot(@axis)).normalize() else @point_at(0.0)
}
