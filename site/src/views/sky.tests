import test_tabs { BrowserTab, css, wait }
import ../choice { Choice, dwarf }
import ../helpers {
  board, click_panel, open_page, open_saved, settle, solution, status, store_marks,
}
import ../paint/worlds { SkyTime, World, pixel_of, world_at }
import ../rules/marks { spell }
import ../setter { Star, System, set_puzzle }
import ../space/camera { Camera }

with test_tabs

const first_system = set_puzzle(:dwarf, 1)

fn sky_camera(tab: BrowserTab, system: System, dawn: F64) -> Camera {
  box = tab.bounding_box(board(:globe))
  Camera(
    :globe,
    motion.turn_on_arrival(system),
    box.width,
    box.height,
    zoom: SkyTime { dawn }.zoom(),
  )
}

// How much light the sky has on the way out to a planet, which is at 1.
fn light_toward(
  tab: BrowserTab,
  band: Size,
  dawn: F64,
  way: F64 = 1.0,
  system: System = first_system,
) -> Int {
  camera = sky_camera(tab, system, dawn)
  world = world_at(SkyTime { dawn }, band, system.orbits.size)
  pixel = pixel_of(camera, system, World { ..world, distance: 1.0 + (world.distance - 1.0) * way })
  color = tab.color_at(css(".sky"), pixel.x, pixel.y)
  max(color.r, max(color.g, color.b)) * color.a / 255
}

test "the planets are dark until the last panel is marked, and again if that's undone" {
  set_time_limit(2m)
  tab = open_saved("." + solution[1..])
  for band in 0..5 { expect light_toward(tab, band, 0.0) < 130 }
  click_panel(tab, 0, times: 2)
  settle()
  for band in 0..5 { expect light_toward(tab, band, 1.0) > 180 }
  tab.click("Undo")
  settle()
  for band in 0..5 { expect light_toward(tab, band, 0.0) < 130 }
}

// The planets that aren't behind the shell.
fn planets_in_view(tab: BrowserTab, system: System, dawn: F64) -> List<Size> {
  camera = sky_camera(tab, system, dawn)
  List.filled_by(system.orbits.size, band => Size(band)).filter(band => {
    world = world_at(SkyTime { dawn }, band, system.orbits.size)
    camera.shows(system.orbits[band].point_at(world.angle))
      or (pixel_of(camera, system, world) - camera.middle).length() > camera.radius + 2.0
  })
}

test "a larger star's planets are dark until its shell is solved, and then lit" {
  set_time_limit(5m)
  system = set_puzzle(each(Star.sun, Star.giant), 1)
  tab = open_page("/?star={system.star.name}&shell=1")
  tab.set_reduced_motion(true)
  tab.reload()
  settle()
  (waiting, woken) = (planets_in_view(tab, system, 0.0), planets_in_view(tab, system, 1.0))
  expect waiting.size >= 5 and woken.size >= 5
  for band in waiting { expect light_toward(tab, band, 0.0, system: system) < 130 }
  store_marks(tab, :older, Choice { star: system.star, number: 1 }, spell(system.puzzle.solution))
  settle()

  // A lit planet that's over a solid panel has three quarters of its color, and Marl's is just 210.
  for band in woken { expect light_toward(tab, band, 1.0, system: system) > 155 }
}

test "a beam reaches Azure, which is over a window, and not Frost, which isn't" {
  tab = open_saved(solution)
  expect light_toward(tab, 0, 1.0, way: 0.6) > 150
  expect light_toward(tab, 4, 1.0, way: 0.6) < 60
}

test "the planets move, unless less motion was asked for" {
  set_time_limit(2m)
  tab = open_saved(solution)
  wait(2s)
  expect light_toward(tab, 4, 1.0) > 180
  tab.set_reduced_motion(false)
  wait(2s)
  expect light_toward(tab, 4, 1.0) < 130
}

test "a solved shell leads on to the next" {
  tab = open_saved(solution)
  tab.click("Build another")
  expect tab.is_visible("Shell 2") and tab.is_enabled("Hint")
}

test "the last shell doesn't offer a next one" {
  set_time_limit(2m)
  tab = open_page("/?star=dwarf&shell=999999")
  marks = spell(set_puzzle(:dwarf, 999_999).puzzle.solution)
  store_marks(tab, :older, dwarf(999_999), marks)
  expect status(tab) == "Every planet has the daylight that it was promised."
  expect not tab.is_visible("Build another")
}
