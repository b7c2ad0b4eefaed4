test "a sphere is hexagons, with twelve pentagons among them" {
  for (steps, count) in [(2, 42), (3, 92), (4, 162)] {
    panels = Sphere(steps).panels
    expect panels.size == count
    expect panels.count(panel => panel.corners.size == 5) == 12
    expect panels.count(panel => panel.corners.size == 6) == count - 12
  }
}

fn shared_corners(a: Panel, b: Panel) -> Int {
  a.corners.count(corner => b.corners.any(other => (corner - other).length() < 0.000001))
}

test "two panels are joined just when they're drawn with an edge in common" {
  for steps in 2..=4 {
    sphere = Sphere(steps)
    for a, panel in sphere.panels {
      for b, other in sphere.panels[..a] {
        expect shared_corners(panel, other) == if sphere.joins.neighbors[a].has(b) { 2 } else { 0 }
      }
    }
  }
}

test "a point just inside any corner belongs to that panel" {
  for steps in 2..=4 {
    sphere = Sphere(steps)
    for at, panel in sphere.panels {
      expect panel.corners.all(corner => sphere.panel_at(corner.mix(panel.center, 0.01)) == at)
    }
  }
}
