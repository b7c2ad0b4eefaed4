// Paints all that's outside the shell: the stars, the light that escapes, and the planets.
import browser
import random
import ../setter { System }
import ../space/camera { Camera }
import ../space/point { Point, on_shell, point }
import ./colors { starlight }
import ./shell { Look }
import ./strokes { Pen, trace_circle, use_rings }
import ./worlds { SkyTime, paint_worlds }

pub fn paint_sky(pen: Pen, camera: Camera, system: System, looks: [Look], time: SkyTime) {
  // This canvas lies over the shell's, so whatever is behind the shell is kept off its disk.
  pen.save()
  trace_circle(pen, camera.middle, camera.radius)
  pen.rect(0, 0, camera.middle.x * 2.0, camera.middle.y * 2.0)
  pen.clip(:evenodd)
  paint_stars(pen, camera)
  paint_rays(pen, camera, system, looks, time.dawn)
  paint_worlds(pen, camera, system, looks, time, :far)
  pen.restore()
  paint_worlds(pen, camera, system, looks, time, :near)
}

const distant_stars = scatter(700)

fn scatter(count: Size) -> List<Point> {
  var rng = random.new(7)
  List.filled_by(count, _ => on_shell(point(rng.normal(), rng.normal(), rng.normal())))
}

// The stars turn with the shell, which makes a drag feel like flying around it.
fn paint_stars(pen: Pen, camera: Camera) {
  spread = camera.middle.length() * 1.15
  pen.fill_style = "#cdd6ff"
  for at, star in distant_stars {
    seen = camera.turned(star)
    if seen.z > 0.0 { continue }
    size = if at % 13 == 0 { 2.0 } else { 1.2 }
    pen.global_alpha = 0.2 + 0.1 * F64(at % 7)
    pen.fill_rect(camera.middle.x + seen.x * spread, camera.middle.y - seen.y * spread, size, size)
  }

  pen.global_alpha = 1.0
}

// Each window near the shell's edge throws a ray across the sky.
fn paint_rays(pen: Pen, camera: Camera, system: System, looks: [Look], dawn: F64) {
  light = starlight(system.star)
  reach = min(camera.middle.x, camera.middle.y)
  stops = [(0.0, light.body.css()), (0.3, light.limb.css(0.4)), (1.0, light.limb.css(0.0))]
  use_rings(pen, camera.middle, camera.radius, max(reach, camera.radius + 1.0), stops)
  pen.global_composite_operation = :lighter
  pen.global_alpha = 0.06 + 0.12 * dawn
  trace_circle(pen, camera.middle, reach)
  pen.fill()

  for at, panel in system.sphere.panels {
    seen = camera.turned(panel.center)
    strength = looks[at].open * (1.0 - seen.z.abs() * 1.5)
    if strength <= 0.0 { continue }
    heading = (-seen.y).atan2(seen.x)
    half_width = (panel.corners[0] - panel.center).length() * 0.6
    pen.global_alpha = strength * (0.11 + 0.05 * dawn)
    for share in [1.0, 0.7, 0.4] {
      pen.begin_path()
      pen.move_to(camera.middle.x, camera.middle.y)
      pen.arc(
        camera.middle.x,
        camera.middle.y,
        reach,
        heading - half_width * share,
        heading + half_width * share,
      )
      pen.fill()
    }
  }

  pen.global_alpha = 1.0
  pen.global_composite_operation = :source_over
}
