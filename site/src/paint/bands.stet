// Paints what the player reasons with: each orbit's track over the shell, and rings around the
// panels that need attention.
import browser
import math { tau }
import ../planets { planet_of }
import ../setter { System }
import ../space/camera { Camera }
import ../space/orbit { Orbit }
import ../space/point { Point, on_shell }
import ../space/sphere { Sphere }
import ./colors { alarm, caution, night, white }
import ./strokes { Pen, fill, stroke, trace_circle }

// What's being pointed out to the player.
pub data Focus {
  band: Size?,
  hovered: Size? = none,
  hinted: Size? = none,
  faulty: List<Size> = [],
  // The solid panels that a window at the hinted one would cut off.
  at_risk: List<Size> = [],
}

pub fn paint_bands(pen: Pen, camera: Camera, system: System, focus: Focus) {
  // Lines are thinner on a small canvas.
  weight = (camera.radius / 280.0).clamp(0.55, 1.3)
  pen.save()
  trace_circle(pen, camera.middle, camera.radius - 1.0)
  pen.clip()
  paint_other_tracks(pen, camera, system, focus, weight)

  if focus.band is some(band) {
    (orbit, color) = (system.orbits[band], planet_of(band).color)
    trace_border(pen, camera, system.sphere, orbit.panels)
    stroke_with_edge(pen, color, weight * 4.0)
    trace_track(pen, camera, orbit)
    stroke_with_edge(pen, color, weight * 2.2)
  }

  paint_at_risk(pen, camera, system.sphere, focus.at_risk, weight)
  trace_border(pen, camera, system.sphere, focus.faulty)
  stroke_with_edge(pen, alarm.css(), weight * 5.0)
  if focus.hovered is some(panel) {
    trace_border(pen, camera, system.sphere, [panel])
    stroke_with_edge(pen, white.css(), weight * 3.0)
  }

  if focus.hinted is some(panel) { paint_pointer(pen, camera, system.sphere, panel, weight) }
  pen.restore()
}

// A track stands out while the pointer is on one of its panels.
fn paint_other_tracks(pen: Pen, camera: Camera, system: System, focus: Focus, weight: F64) {
  for band, orbit in system.orbits {
    if band == focus.band { continue }
    is_crossed = focus.hovered is some(panel) and orbit.panels.has(panel)
    trace_track(pen, camera, orbit)
    pen.global_alpha = if is_crossed { 1.0 } else { 0.7 }
    stroke_with_edge(pen, planet_of(band).color, weight * if is_crossed { 3.5 } else { 1.6 })
  }

  pen.global_alpha = 1.0
}

// Dashes on a dark line show beside any star's light, and differ from a warning by more than color.
fn paint_at_risk(pen: Pen, camera: Camera, sphere: Sphere, panels: [Size], weight: F64) {
  trace_border(pen, camera, sphere, panels)
  stroke(pen, night.css(), weight * 9.0)
  pen.save()
  pen.line_cap = :butt
  pen.set_line_dash([weight * 10.0, weight * 5.0])
  stroke(pen, caution.css(), weight * 5.0)
  pen.restore()
}

// A hint's panel gets a heavy outline and a question mark.
fn paint_pointer(pen: Pen, camera: Camera, sphere: Sphere, at: Size, weight: F64) {
  trace_border(pen, camera, sphere, [at])
  stroke_with_edge(pen, white.css(), weight * 6.0)
  center = sphere.panels[at].center
  if not camera.shows(center) { return }
  middle = camera.on_screen(center)
  trace_circle(pen, middle, weight * 15.0)
  fill(pen, white.css())
  pen.font = "bold {weight * 21.0}px sans-serif"
  pen.text_align = :center
  pen.fill_style = night.css()
  pen.fill_text("?", middle.x, middle.y + weight * 7.5)
}

// The dark edge lets a line be seen over a window too.
fn stroke_with_edge(pen: Pen, color: Str, width: F64) {
  stroke(pen, night.css(0.55), width + 2.0)
  stroke(pen, color, width)
}

fn trace_track(pen: Pen, camera: Camera, orbit: Orbit) {
  pen.begin_path()
  add_curve(pen, camera, List.filled_by(121, step => orbit.point_at(tau * F64(step) / 120.0)))
}

// Traces the edges that part these panels from all the others.
fn trace_border(pen: Pen, camera: Camera, sphere: Sphere, panels: [Size]) {
  pen.begin_path()
  for panel in panels {
    corners = sphere.panels[panel].corners
    for edge, neighbor in sphere.joins.neighbors[panel] {
      if panels.has(neighbor) { continue }
      (start, end) = (corners[(edge + corners.size - 1) % corners.size], corners[edge])
      add_curve(pen, camera, List.filled_by(5, step => on_shell(start.mix(end, F64(step) / 4.0))))
    }
  }
}

// Adds the parts of a line over the shell that are in view.
fn add_curve(pen: Pen, camera: Camera, places: [Point]) {
  var was_drawn = false
  for step in 1..places.size {
    is_drawn = camera.shows(places[step - 1]) or camera.shows(places[step])
    if is_drawn {
      (start, end) = (camera.on_screen(places[step - 1]), camera.on_screen(places[step]))
      if not was_drawn { pen.move_to(start.x, start.y) }
      pen.line_to(end.x, end.y)
    }

    was_drawn = is_drawn
  }
}
