// The canvas that the face is drawn on.
import browser
import ./advising
import ./asking
import ./film
import ./paint/attention { Attention }
import ./paint/layout { Layout }
import ./paint/notes { Notes }
import ./paint/scene { Scene }
import ./selection
import ./session

pub view Board() {
  var size = (0.0, 0.0)
  var pointer: (F64, F64)? = none
  var is_pressed = false
  var is_calm = Window.matches_media("(prefers-reduced-motion: reduce)")

  // The face can change under a pointer that hasn't moved, so its block is never stored.
  live hovered: Int? = if @pointer is some(point) { block_at(point, @size) } else { none }

  live penciled = List.filled_by(session.puzzle.survey.record.size, cell => {
    advising.estimate.penciled_date(session.puzzle.survey, advising.working.labels, cell)
  })

  live scene = Scene {
    survey: session.puzzle.survey,
    labels: session.attempt.markings.labels,
    falls: film.falls,
    time: if @is_calm { F64(film.winter) } else { film.time },
    has_snowfall: film.is_playing and not @is_calm,
  }

  live vein_count = session.puzzle.survey.veins.count()

  live notes = Notes {
    is_solved: session.is_solved,
    givens: session.puzzle.givens,
    crosses: List.filled_by(@vein_count, vein => session.attempt.cross(vein)),
    provisional: List.filled_by(@vein_count, vein => session.attempt.is_provisional(vein)),
    penciled: @penciled,
    attention: Attention {
      witnesses: witnesses(),
      asked: asking.open.map(why => why.limit.cell),
      selected: selection.cell,
      hovered: if film.is_playing { none } else { @hovered },
    },
  }

  fn measure(canvas: HTMLCanvasElement) {
    ResizeObserver(_ => @size = (F64(canvas.client_width), F64(canvas.client_height)))
      .observe(canvas)
  }

  task repaint {
    restart on @scene, @notes, @size

    await next_draw()
    paint(document.element("canvas#face"), @scene, @notes, @size.0, @size.1)
  }

  <canvas
    id="face"
    tabindex="0"
    role="application"
    aria-label="The stone face. The arrow keys choose a block."
    class.pointing={@hovered is not none}
    on.mount={measure(element)}
    on.pointerdown={@is_pressed = event.button == 0}
    on.pointerup={
      if @is_pressed { selection.choose(block_at((event.x, event.y), @size)) }
      @is_pressed = false
    }
    on.pointermove={if not event.touch { @pointer = (event.x, event.y) }}
    on.pointerleave={
      @pointer = none
      @is_pressed = false
    }
  ></canvas>
}

fn witnesses() -> List<Int> {
  match advising.advice {
    some(:hint(hint)) => hint.steps().map(step => step.cell)
    some(:clash(clash)) => clash.steps.map(step => step.cell)
    else => []
  }
}

fn block_at(point: (F64, F64), size: (F64, F64)) -> Int? {
  veins = session.puzzle.survey.veins
  cell = try Layout.fit(veins.grid, size.0, size.1).cell_at(point.0, point.1)
  if veins.at(cell) is none { none } else { cell }
}

fn paint(canvas: HTMLCanvasElement, scene: Scene, notes: Notes, width: F64, height: F64) {
  if width < 1.0 or height < 1.0 { return }
  pen = canvas.get_context("2d") else return
  density = window.device_pixel_ratio
  columns = (width * density).round().to_int_clamped(1, 8192)
  rows = (height * density).round().to_int_clamped(1, 8192)
  if canvas.width != columns { canvas.width = columns }
  if canvas.height != rows { canvas.height = rows }
  pen.set_transform(F64(columns) / width, 0, 0, F64(rows) / height, 0, 0)

  layout = Layout.fit(scene.survey.grid(), width, height)
  scene.paint_background(pen, layout)
  notes.paint(pen, layout, scene)
  scene.paint_foreground(pen, layout)
}
