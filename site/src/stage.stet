// The canvas, which fills the window.
import browser
import ./art/marks
import ./art/scene
import ./controls
import ./director
import ./game
import ./rules/advice

pub view Stage() {
  <canvas
    role="img"
    aria-label={advice.whereabouts(game.trip)}
    on.mount={await keep_painting(element)}
    on.pointerdown={controls.press(event)}
    on.pointermove={controls.point(event)}
    on.pointerup={controls.release(event)}
    on.pointercancel={controls.release(event)}
    on.contextmenu={event.prevent_default()}
  ></canvas>
}

fn keep_painting(canvas: HTMLCanvasElement) {
  pen = canvas.get_context("2d") else return
  var last_frame = await Window.next_frame()
  loop {
    now = await Window.next_frame()

    // A hidden tab gets no frames, so a long gap counts as a short one.
    seconds = min(now - last_frame, 250.0) / 1000.0
    last_frame = now
    if not game.advance(seconds) { continue }
    fit_to_window(canvas)
    scene.paint(pen, game.trip, director.shot, director.gloom, now / 1000.0)
    paint_dots(pen)
  }
}

fn paint_dots(pen: CanvasRenderingContext2D) {
  target = controls.target(director.shot) else return
  pose = game.trip.caver.pose()
  marks.draw_dots(pen, pose.helmet, target, controls.effort(pose, director.shot))
}

fn fit_to_window(canvas: HTMLCanvasElement) {
  pixels = director.shot.screen * min(window.device_pixel_ratio, 2.0)
  (width, height) = (pixels.x.to_int_clamped(1, 16_000), pixels.y.to_int_clamped(1, 16_000))
  if canvas.width != width or canvas.height != height {
    canvas.width = width
    canvas.height = height
  }
}
