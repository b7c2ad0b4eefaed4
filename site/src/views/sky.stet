// The sky is always moving, so it has a canvas of its own, which lies over the globe's.
import browser
import ../paint/sky { paint_sky }
import ../paint/strokes { fresh_pen }
import ../state/motion
import ../state/play

fn keep_painted(canvas: HTMLCanvasElement) {
  loop {
    _ = await Window.next_frame()
    pen = fresh_pen(canvas) else return
    camera = motion.camera_for(:globe, F64(canvas.client_width), F64(canvas.client_height))
    paint_sky(pen, camera, play.system, motion.looks, motion.time)
  }
}

pub view Sky() {
  <canvas class="sky" aria-hidden="true" on.mount={await keep_painted(element)}></canvas>
}
