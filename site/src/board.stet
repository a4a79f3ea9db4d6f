// The canvas that the face is drawn on.
import browser
import ./paint/layout { Layout }
import ./paint/scene { Scene }
import ./session

pub view Board() {
  var size = (0.0, 0.0)
  var hovered: Int? = none

  live penciled = List.filled_by(session.puzzle.survey.record.size, cell => {
    session.estimate.penciled_date(session.puzzle.survey, session.working_labels, cell)
  })

  live scene = Scene {
    survey: session.puzzle.survey,
    givens: session.puzzle.givens,
    labels: session.attempt.labels,
    penciled: @penciled,
    witnesses: witnesses(),
    selected: session.selected,
    hovered: @hovered,
  }

  fn measure(canvas: HTMLCanvasElement) {
    ResizeObserver(_ => @size = (F64(canvas.client_width), F64(canvas.client_height)))
      .observe(canvas)
  }

  task repaint {
    restart on @scene, @size

    await next_draw()
    paint(document.element("canvas#face"), @scene, @size.0, @size.1)
  }

  <canvas
    id="face"
    tabindex="0"
    role="application"
    aria-label="The stone face. The arrow keys choose a block."
    class.pointing={@hovered is not none}
    on.mount={measure(element)}
    on.pointerup={if event.button == 0 { session.select(block_under(event)) }}
    on.pointermove={if not event.touch { @hovered = block_under(event) }}
    on.pointerleave={@hovered = none}
  ></canvas>
}

fn witnesses() -> List<Int> {
  match session.advice {
    some(:hint(hint)) => hint.steps().map(step => step.cell)
    some(:clash(clash)) => clash.steps.map(step => step.cell)
    else => []
  }
}

fn block_under(event: PointerEvent) -> Int? {
  veins = session.puzzle.survey.veins
  cell =
    try Layout.fit(veins.grid, event.width.round(), event.height.round()).cell_at(event.x, event.y)
  if veins.at(cell) is none { none } else { cell }
}

fn paint(canvas: HTMLCanvasElement, scene: Scene, width: F64, height: F64) {
  if width < 1.0 or height < 1.0 { return }
  pen = canvas.get_context("2d") else return
  density = window.device_pixel_ratio
  canvas.width = (width * density).round().to_int_clamped(1, 8192)
  canvas.height = (height * density).round().to_int_clamped(1, 8192)
  pen.scale(F64(canvas.width) / width, F64(canvas.height) / height)
  scene.paint(pen, Layout.fit(scene.survey.grid(), width, height))
}
