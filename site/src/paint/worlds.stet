// Paints the planets and their orbits. They wait in the dark until the shell is solved.
import browser
import math { tau }
import ../planets { planet_of }
import ../setter { System }
import ../space/camera { Camera, Pixel }
import ./colors { night, starlight, white }
import ./shell { Look }
import ./strokes { Pen, fill, stroke, trace_circle, trace_polygon, use_rings }

// `dawn` goes from 0 to 1 once the shell is solved.
pub data SkyTime { seconds: F64 = 0.0, dawn: F64 = 0.0 }

// At dawn the camera draws back, to make room for the orbits.
pub fn SkyTime.zoom(self) -> F64 { 1.0 - 0.42 * ease(@dawn * 1.6) }

fn ease(amount: F64) -> F64 {
  part = amount.clamp(0.0, 1.0)
  part * part * (3.0 - 2.0 * part)
}

// One planet, as it is just now. Its distance is from the star, and `life` is from 0 to 1.
pub data World { band: Size, distance: F64, angle: F64, life: F64 }

pub fn world_at(time: SkyTime, band: Size, count: Size) -> World {
  place = F64(band) / F64(count)
  World {
    band,
    distance: 1.09 + 0.11 * place + (0.24 + 0.62 * place) * ease(time.dawn * 1.6),
    // The outer planets are slower, and each is woken a little after the one inside it.
    angle: F64(band) * 2.4 + time.seconds * 0.11 / (1.0 + place),
    life: ease(time.dawn * 3.0 - 0.8 - 1.2 * place),
  }
}

pub type Side = near | far

pub fn paint_worlds(
  pen: Pen,
  camera: Camera,
  system: System,
  looks: [Look],
  time: SkyTime,
  side: Side,
) {
  worlds = List.filled_by(system.orbits.size, band => world_at(time, band, system.orbits.size))
  for world in worlds {
    if world.life > 0.0 { paint_orbit(pen, camera, system, looks, world, side) }
  }

  for world in worlds {
    if side_of(camera, system, world.band, world.angle) != side { continue }
    sunshine = world.life * daylight_near(system, looks, world)
    if sunshine > 0.0 { paint_beam(pen, camera, system, world, sunshine) }
    paint_planet(pen, camera, pixel_of(camera, system, world), world, sunshine)
  }
}

fn side_of(camera: Camera, system: System, band: Size, angle: F64) -> Side {
  if camera.shows(system.orbits[band].point_at(angle)) { :near } else { :far }
}

pub fn pixel_of(camera: Camera, system: System, world: World) -> Pixel {
  camera.in_space(system.orbits[world.band].point_at(world.angle) * world.distance)
}

fn daylight_at(system: System, looks: [Look], band: Size, angle: F64) -> F64 {
  looks[system.orbits[band].panel_at(system.sphere, angle)].open
}

// A planet has some width, so its sunrise takes a moment.
fn daylight_near(system: System, looks: [Look], world: World) -> F64 {
  offsets = [-0.03, -0.015, 0.0, 0.015, 0.03]
  offsets.sum(offset => daylight_at(system, looks, world.band, world.angle + offset)) / 5.0
}

const orbit_steps = 144

// An orbit is bright wherever its planet has daylight, so it shows the promise that was kept.
fn paint_orbit(pen: Pen, camera: Camera, system: System, looks: [Look], world: World, side: Side) {
  step_angle = tau / F64(orbit_steps)
  (days, nights) = (Path2D(), Path2D())
  for step in 0..orbit_steps {
    angle = (F64(step) + 0.5) * step_angle
    if side_of(camera, system, world.band, angle) != side { continue }
    start = pixel_of(camera, system, World { ..world, angle: angle - step_angle / 2.0 })
    end = pixel_of(camera, system, World { ..world, angle: angle + step_angle / 2.0 })
    path = if daylight_at(system, looks, world.band, angle) > 0.5 { days } else { nights }
    path.move_to(start.x, start.y)
    path.line_to(end.x, end.y)
  }

  pen.stroke_style = planet_of(world.band).color
  for (path, alpha, width) in [(nights, 0.2, 1.0), (days, 0.8, 1.8)] {
    pen.global_alpha = world.life * alpha
    pen.line_width = width
    pen.stroke(path)
  }

  pen.global_alpha = 1.0
}

fn paint_beam(pen: Pen, camera: Camera, system: System, world: World, sunshine: F64) {
  window_pixel = pixel_of(camera, system, World { ..world, distance: 1.0 })
  planet = pixel_of(camera, system, world)
  across = (planet - window_pixel).normalize_or_zero().perpendicular() * planet_size(camera, world)
  light = starlight(system.star)
  beam = pen.create_linear_gradient(window_pixel.x, window_pixel.y, planet.x, planet.y)
  beam.add_color_stop(0, light.core.css(0.75 * sunshine))
  beam.add_color_stop(1, light.body.css(0.25 * sunshine))
  trace_polygon(pen, [
    window_pixel + across * 0.3,
    planet + across,
    planet - across,
    window_pixel - across * 0.3,
  ])
  pen.fill_style = beam
  pen.fill()
}

fn planet_size(camera: Camera, world: World) -> F64 {
  max(camera.radius * (0.024 + 0.045 * world.life), 4.5)
}

fn paint_planet(pen: Pen, camera: Camera, pixel: Pixel, world: World, sunshine: F64) {
  planet = planet_of(world.band)
  size = planet_size(camera, world)
  pen.global_alpha = 0.25 * world.life + 0.4 * sunshine
  use_rings(pen, pixel, size * 0.8, size * 3.0, [
    (0.0, "{planet.color}"),
    (0.35, "{planet.color}44"),
    (1.0, "{planet.color}00"),
  ])
  trace_circle(pen, pixel, size * 3.0)
  pen.fill()

  pen.global_alpha = 1.0
  trace_circle(pen, pixel, size)
  fill(pen, night.css())
  stroke(pen, "{planet.color}aa", 1.5 - world.life)

  // The side that faces the star is the bright one.
  noon = pixel + (camera.middle - pixel).normalize_or_zero() * size * 0.6
  pen.global_alpha = 0.18 + 0.6 * world.life + 0.22 * sunshine
  use_rings(pen, noon, 0.0, size * 1.9, [
    (0.0, white.css()),
    (0.3, "{planet.color}"),
    (1.0, "{planet.color}11"),
  ])
  pen.fill()

  pen.global_alpha = 1.0
  if (pixel - camera.middle).length() > camera.radius { paint_name(pen, pixel, size, world) }
}

fn paint_name(pen: Pen, pixel: Pixel, size: F64, world: World) {
  planet = planet_of(world.band)
  pen.global_alpha = world.life
  pen.font = "12px system-ui, sans-serif"
  pen.text_align = :center
  pen.fill_style = planet.color
  pen.fill_text(planet.label, pixel.x, pixel.y + size + 15.0)
  pen.global_alpha = 1.0
}
