// The canvas that the face is drawn on.
import browser
import ./paint/layout { Layout }
import ./paint/scene { Scene }

pub view Board(scene: Scene) {
  var size = (0.0, 0.0)

  fn measure(canvas: HTMLCanvasElement) {
    ResizeObserver(_ => @size = (F64(canvas.client_width), F64(canvas.client_height)))
      .observe(canvas)
  }

  task repaint {
    restart on scene, @size

    await next_draw()
    paint(document.element("canvas#face"), scene, @size.0, @size.1)
  }

  <canvas id="face" role="img" aria-label="The stone face" on.mount={measure(element)}></canvas>
}

fn paint(canvas: HTMLCanvasElement, scene: Scene, width: F64, height: F64) {
  if width < 1.0 or height < 1.0 { return }
  pen = canvas.get_context("2d") else return
  density = window.device_pixel_ratio
  canvas.width = (width * density).round().to_int_clamped(1, 8192)
  canvas.height = (height * density).round().to_int_clamped(1, 8192)
  pen.scale(F64(canvas.width) / width, F64(canvas.height) / height)
  scene.paint(pen, Layout.fit(scene.survey.grid(), width, height))
}
