import browser

import ./picture/camera { Camera }
import ./picture/pen { Pen, Spot }
import ./picture/scene
import ./rules/crossing { Crossing }

fn project(canvas: HTMLCanvasElement) {
  ink = Pen { context: canvas.get_context("2d") else return }
  ink.at(Spot {}, () => scene.draw(ink, Camera(1280.0, 720.0, 2.0, 0.0), Crossing(:one)))
}

view Page() {
  <canvas
    width="1280"
    height="720"
    role="img"
    aria-label="The deck"
    on.mount={project(element)}
  ></canvas>
}
