// A canvas on which the shell is turned and marked.
import browser
import vectors { Vec2 }
import extra/gestures
import ../choice { Choice }
import ../paint/bands { Focus, paint_bands }
import ../paint/shell { Look, paint_shell }
import ../paint/strokes { fresh_pen }
import ../space/camera { Camera, Lens }
import ../state/motion { camera_for }
import ../state/play
import ../state/presses

fn panel_under(lens: Lens, event: PointerEvent) -> Size? {
  camera = camera_for(lens, event.width, event.height)
  play.system.sphere.panel_at(try camera.point_under(Vec2 { x: event.x, y: event.y }))
}

live at_risk: List<Size> = play.hint?.cut_off(play.game) else []

live focus = Focus {
  band: if @at_risk.is_empty() { play.chosen_band } else { none },
  hovered: play.hovered,
  hinted: play.hint?.panel(),
  faulty: play.strays,
  at_risk: @at_risk,
}

live can_mark = play.hovered is some(panel) and not play.game.is_given(panel) and not play.is_solved

// How often the browser has wiped a board, as it does if the GPU is reset.
var wipes = 0

// The shell is still for most of a game, so it's only painted when something has changed.
fn keep_painted(canvas: HTMLCanvasElement, lens: Lens) {
  canvas.on_contextrestored(_ => @wipes += 1)
  var painted: (Choice, Camera, F64, List<Look>, Focus, Int)? = none
  loop {
    _ = await Window.next_frame()
    camera = camera_for(lens, F64(canvas.client_width), F64(canvas.client_height))
    scene = (play.choice, camera, window.device_pixel_ratio, motion.looks, @focus, @wipes)
    if painted == scene { continue }
    painted = scene

    pen = fresh_pen(canvas) else return
    paint_shell(pen, camera, play.system, motion.looks)
    if lens == :map or not play.is_solved { paint_bands(pen, camera, play.system, @focus) }
  }
}

pub view Board(lens: Lens, label: Str) {
  var pointers = gestures.Pointers.new()
  var flick = gestures.Flick.new()

  // A tap that catches a spinning shell only stops it, since it wasn't aimed at a panel.
  var is_catch = false

  fn press(event: PointerEvent) {
    if event.button != 0 and event.button != 2 { return }
    if presses.is_second(event) { return }
    @is_catch = motion.is_coasting()
    @pointers.press(event)
    @flick = gestures.Flick.new()
    motion.hold()
  }

  fn move(event: PointerEvent) {
    drag = @pointers.move(event) else {
      play.hover(panel_under(lens, event))
      return
    }

    play.hover(none)
    @flick.add(drag, event.time_stamp)
    motion.spin_by(camera_for(lens, event.width, event.height).spin_for(drag.dx, drag.dy))
  }

  fn lift(event: PointerEvent) {
    if @pointers.lift(event) {
      if @is_catch { return }
      panel = panel_under(lens, event) else return
      play.hover(panel)
      play.cycle(panel, event.button == 2 or event.shift or event.ctrl)
    } else if @flick.speed(event.time_stamp) is some((across, down)) {
      motion.coast(camera_for(lens, event.width, event.height).spin_for(across, down) * 1000.0)
    }
  }

  <canvas
    class="board {lens.name}"
    class.can-mark={@can_mark}
    role="img"
    aria-label={label}
    on.mount={await keep_painted(element, lens)}
    on.pointerdown={press(event)}
    on.pointermove={move(event)}
    on.pointerup={lift(event)}
    on.pointercancel={@pointers.cancel(event)}
    on.pointerleave={if not event.touch { play.hover(none) }}
    on.contextmenu.prevent={}
  ></canvas>
}
