// The canvas, which fills the window.
import browser
import ./art/scene
import ./game

pub view Stage() {
  <canvas role="img" aria-label="The cave" on.mount={await keep_painting(element)}></canvas>
}

fn keep_painting(canvas: HTMLCanvasElement) {
  pen = canvas.get_context("2d") else return
  loop {
    now = await Window.next_frame()
    fit_to_window(canvas)
    scene.paint(pen, game.trip, game.shot, now / 1000.0)
  }
}

fn fit_to_window(canvas: HTMLCanvasElement) {
  pixels = game.shot.screen * min(window.device_pixel_ratio, 2.0)
  (width, height) = (pixels.x.to_int_clamped(1, 16_000), pixels.y.to_int_clamped(1, 16_000))
  if canvas.width != width or canvas.height != height {
    canvas.width = width
    canvas.height = height
  }
}
