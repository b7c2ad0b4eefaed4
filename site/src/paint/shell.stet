// Paints the panels, with the star behind them. The globe and the map differ only in their camera.
import browser
import ../rules/marks { Mark }
import ../setter { System }
import ../space/camera { Camera }
import ../space/point { on_shell, point }
import ../space/sphere { Panel }
import ./colors { Starlight, glass, metal, night, starlight, white }
import ./strokes { Pen, fill, stroke, trace_circle, use_rings }

// How far a panel has got toward being solid, and toward being open. Each is from 0 to 1.
pub data Look { solid: F64 = 0.0, open: F64 = 0.0 }
pub Look is vector

pub fn look_of(mark: Mark) -> Look {
  match mark {
    :undecided => Look {}
    :solid => Look { solid: 1.0 }
    :open => Look { open: 1.0 }
  }
}

pub fn paint_shell(pen: Pen, camera: Camera, system: System, looks: [Look]) {
  light = starlight(system.star)
  paint_star(pen, camera, light)
  in_view = panels_in_view(camera, system)
  for at in in_view {
    paint_panel(pen, camera, system.sphere.panels[at], looks[at])
  }

  for at in in_view {
    trace_panel(pen, camera, system.sphere.panels[at], 1.0)
    stroke(pen, night.css(), strut_width(camera, system))
  }

  for at in in_view {
    given = system.puzzle.givens[at]
    if given != :undecided { paint_bolts(pen, camera, system.sphere.panels[at], given) }
  }

  for at in in_view {
    paint_bloom(pen, camera, system.sphere.panels[at], looks[at].open, light)
  }

  // Without a rim, the solid panels at the edge would melt into the sky.
  trace_circle(pen, camera.middle, camera.radius)
  stroke(pen, glass.mix(light.body, 0.3).css(0.6), 1.5)
}

fn panels_in_view(camera: Camera, system: System) -> List<Size> {
  var found = List<Size>()
  for at, panel in system.sphere.panels {
    if panel.corners.any(corner => camera.shows(corner)) { found.push(at) }
  }

  found
}

fn strut_width(camera: Camera, system: System) -> F64 {
  max(camera.radius * 0.03 / F64(system.star.steps), 1.5)
}

// Outlines a panel, at `size` times its full size. The edges bend with the sphere.
fn trace_panel(pen: Pen, camera: Camera, panel: Panel, size: F64) {
  pen.begin_path()
  for at, corner in panel.corners {
    next = panel.corners[(at + 1) % panel.corners.size]
    for along in [0.0, 0.25, 0.5, 0.75] {
      pixel = camera.on_screen(on_shell(panel.center.mix(corner.mix(next, along), size)))
      pen.line_to(pixel.x, pixel.y)
    }
  }

  pen.close_path()
}

fn paint_star(pen: Pen, camera: Camera, light: Starlight) {
  stops = [(0.0, light.core.css()), (0.65, light.body.css()), (1.0, light.limb.css())]
  use_rings(pen, camera.middle, 0.0, camera.radius, stops)
  trace_circle(pen, camera.middle, camera.radius - 0.5)
  pen.fill()
}

// How well a panel catches a lamp at the upper left, from 0 to 1. The map is lit evenly.
fn sheen(camera: Camera, panel: Panel) -> F64 {
  if camera.lens == :map { return 0.6 }
  max(camera.turned(panel.center).dot(point(-0.42, 0.56, 0.71)), 0.0)
}

// An undecided panel is frosted glass. That clears for a window, or a plate grows over it.
fn paint_panel(pen: Pen, camera: Camera, panel: Panel, look: Look) {
  shine = sheen(camera, panel)
  if look.open < 1.0 and look.solid < 1.0 {
    trace_panel(pen, camera, panel, 1.0)
    fill(pen, (glass * (0.62 + 0.42 * shine)).css(0.93 * (1.0 - look.open)))
  }

  if look.solid > 0.0 {
    trace_panel(pen, camera, panel, look.solid)
    fill(pen, (metal * (0.9 + 1.1 * shine)).css())
    trace_panel(pen, camera, panel, look.solid * 0.7)
    fill(pen, (metal * (0.6 + 0.6 * shine)).css())
    stroke(pen, glass.css(0.12 + 0.2 * shine), 1.0)
  }
}

// A panel that was given has a bolt in each corner.
fn paint_bolts(pen: Pen, camera: Camera, panel: Panel, mark: Mark) {
  color = if mark == :solid { glass.mix(white, 0.3).css() } else { night.css(0.75) }
  for corner in panel.corners {
    place = on_shell(panel.center.mix(corner, 0.72))
    if not camera.shows(place) { continue }
    size = (corner - panel.center).length() * camera.radius * 0.05
    squash = if camera.lens == :globe { 0.4 + 0.6 * camera.turned(place).z } else { 0.8 }
    trace_circle(pen, camera.on_screen(place), size * squash)
    fill(pen, color)
  }
}

// A window's light spills a little over the panels around it.
fn paint_bloom(pen: Pen, camera: Camera, panel: Panel, openness: F64, light: Starlight) {
  facing = camera.turned(panel.center).z
  if camera.lens == :map or openness == 0.0 or facing <= 0.0 { return }
  middle = camera.on_screen(panel.center)
  reach = (panel.corners[0] - panel.center).length() * camera.radius * (0.8 + 0.8 * facing)
  stops = [(0.0, light.body.css(0.3 * openness * facing)), (1.0, light.limb.css(0.0))]
  pen.global_composite_operation = :screen
  use_rings(pen, middle, 0.0, reach, stops)
  trace_circle(pen, middle, reach)
  pen.fill()
  pen.global_composite_operation = :source_over
}
