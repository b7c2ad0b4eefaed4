// The ball of panels, which is a Goldberg polyhedron: hexagons, with a pentagon at each of an
// icosahedron's twelve corners.
//
// A puzzle's number has to give the same puzzle in every browser. So the shapes that the setter
// sees are made by arithmetic and square roots, which browsers agree on, and never by sines.
import ../rules/joins { Joins }
import ./point { Point, on_shell, point }

// The corners go counterclockwise, as seen from outside. The edge that ends at `corners[i]` is
// shared with the panel's neighbor number i.
pub data Panel { center: Point, corners: List<Point> }

pub type Sphere { pub readonly panels: List<Panel>, pub readonly joins: Joins }

const pentagon_count = 12

// It takes `steps` panels to get from one pentagon to the next.
pub fn Sphere.new(steps: Size) -> Sphere {
  centers = panel_centers(steps)
  neighbors = List.filled_by(centers.size, panel => neighbors_of(centers, panel))
  panels = List.filled_by(centers.size, panel => shape(centers, panel, neighbors[panel]))
  Sphere { panels, joins: Joins.of(neighbors) else panic("neighbors are near each other") }
}

// A panel is all of the shell that's nearer to its center than to any other.
pub fn Sphere.panel_at(self, direction: Point) -> Size {
  var nearest: Size = 0
  for at, panel in @panels {
    if panel.center.dot(direction) > @panels[nearest].center.dot(direction) { nearest = at }
  }

  nearest
}

// The pentagons come first.
fn panel_centers(steps: Size) -> List<Point> {
  tips = icosahedron()
  var centers = copy tips
  for (a, b, c) in faces(tips) {
    for (of_a, of_b, of_c) in lattice(steps) {
      center = on_shell(a * spread(of_a) + b * spread(of_b) + c * spread(of_c))
      if not centers.any(other => other.dot(center) > 0.9999) { centers.push(center) }
    }
  }

  centers
}

fn icosahedron() -> List<Point> {
  golden = (1.0 + F64(5).sqrt()) / 2.0
  var tips = List<Point>()
  for short in [-1.0, 1.0] {
    for long in [-golden, golden] {
      tips.extend([point(0.0, short, long), point(short, long, 0.0), point(long, 0.0, short)])
    }
  }

  tips.map(tip => on_shell(tip))
}

// The icosahedron's twenty faces.
fn faces(tips: [Point]) -> List<(Point, Point, Point)> {
  var found = List<(Point, Point, Point)>()
  for tip in 0..tips.size {
    around = neighbors_of(tips, tip)
    for at, second in around {
      third = around[(at + 1) % around.size]
      if tip < second and tip < third { found.push((tips[tip], tips[second], tips[third])) }
    }
  }

  found
}

// The points of a triangular grid that fall on one face, as the weights of its three corners.
fn lattice(steps: Size) -> List<(F64, F64, F64)> {
  var weights = List<(F64, F64, F64)>()
  for a in 0..=steps {
    for b in 0..=steps - a {
      weights.push((F64(a) / F64(steps), F64(b) / F64(steps), F64(steps - a - b) / F64(steps)))
    }
  }

  weights
}

// Puffing a flat face out would crowd the panels near its corners. This evens them out.
fn spread(weight: F64) -> F64 { weight * (1.0 - 0.2 * weight * weight) }

// The five or six nearest panels, in counterclockwise order.
fn neighbors_of(centers: [Point], panel: Size) -> List<Size> {
  center = centers[panel]
  sides = if panel < pentagon_count { 5 } else { 6 }
  by_distance = List.filled_by(centers.size, at => at).sorted_by(at => -centers[at].dot(center))
  nearest = by_distance[1..sides + 1].sorted()

  var around: List<Size> = [nearest[0]]
  while around.size < sides {
    last = centers[around[around.size - 1]]
    to_the_left = nearest.filter(at => center.cross(last).dot(centers[at]) > 0.001)
    around.push(to_the_left.max_by(at => centers[at].dot(last)) else panic("a panel is surrounded"))
  }

  around
}

// Each corner is equally far from the three centers around it.
fn shape(centers: [Point], panel: Size, around: [Size]) -> Panel {
  center = centers[panel]
  corners = List.filled_by(around.size, at => {
    (before, after) = (centers[around[at]], centers[around[(at + 1) % around.size]])
    on_shell((before - center).cross(after - center))
  })

  Panel { center, corners }
}
