// The canvas that fills the window, and the loop that runs the film on it.
import browser

import ./controls
import ./game
import ./picture/camera { Camera }
import ./picture/celluloid
import ./picture/guides
import ./picture/pen { Pen, Spot }
import ./picture/scene
import ./rules/space { Point }

// An old film needn't be sharp, and a larger canvas would slow a large screen down.
const most_pixels = 2_600_000.0

pub view Projector() {
  <canvas
    class="deck"
    role="img"
    aria-label="The ferry's deck, seen from behind the cook"
    on.pointerdown={if game.screen == :playing { controls.press_pointer(event) }}
    on.pointermove={controls.move_pointer(event)}
    on.pointerup={controls.release_pointer(event)}
    on.pointercancel={controls.release_pointer(event)}
    on.mount={await run(element)}
  ></canvas>
  <div class="vignette"></div>
}

fn run(canvas: HTMLCanvasElement) {
  context = canvas.get_context("2d", alpha: false) else return
  var last_frame = await Window.next_frame()
  loop {
    draw(canvas, Pen { context })
    now = await Window.next_frame()
    game.advance((now - last_frame) / 1000.0)
    last_frame = now
  }
}

fn draw(canvas: HTMLCanvasElement, pen: Pen) {
  (width, height) = (F64(canvas.client_width), F64(canvas.client_height))
  if width == 0.0 or height == 0.0 { return }
  scale = min(window.device_pixel_ratio, (most_pixels / (width * height)).sqrt())
  resize(canvas, (width * scale).to_int_clamped(), (height * scale).to_int_clamped())

  crossing = game.film.crossing
  camera = Camera(width, height, crossing.cook.at.z, crossing.roll())
  pen.at(Spot { scale }, () => {
    scene.draw(pen, camera, crossing, game.film.aim())
    if game.film.sign() is some(sign) { guides.draw_sign(pen, camera, sign) }
    if game.screen is :playing | :interval { guides.draw_gauge(pen, camera, crossing) }
    if not Window.matches_media("(prefers-reduced-motion: reduce)") {
      celluloid.draw_wear(pen, camera, crossing.tick)
      celluloid.draw_iris(
        pen,
        camera,
        camera.see(Point { ..crossing.cook.at, y: 1.4 }),
        game.film.iris(),
      )
    }
  })
}

fn resize(canvas: HTMLCanvasElement, width: Int, height: Int) {
  if canvas.width != width { canvas.width = width }
  if canvas.height != height { canvas.height = height }
}
