// Paints what's written over the face: the record, the player's working, and what's being looked
// at.
import browser
import ../rules/grid { Side }
import ../rules/markings { Crosses, Labels }
import ../rules/survey { Survey }
import ../rules/veins { Veins }
import ../rules/weather { Exposure, Winter, outlasts }
import ./border { trace_border }
import ./brush { Pen }
import ./layout { Layout }
import ./marks
import ./scene { Scene }

// `witnesses` are the blocks that the advice on show is about, and `asked` are those whose "Why?"
// is open. `crosses` are those that no label hides, and `provisional` says which veins a trial has
// changed.
pub data Notes {
  is_solved: Bool,
  givens: Labels,
  crosses: Crosses,
  provisional: List<Bool>,
  penciled: List<Winter?>,
  witnesses: List<Int>,
  asked: List<Int>,
  selected: Int?,
  hovered: Int?,
}

// A solved face is left bare, but for its dates, and each outline as its winter goes by.
pub fn Notes.paint(self, pen: Pen, layout: Layout, scene: Scene) {
  for cell, date in @penciled {
    vein = scene.survey.veins.at(cell) else continue
    if @provisional[vein] and scene.is_standing(cell) {
      marks.paint_hatching(pen, layout, cell, scene.opacity(cell), date is not none)
    }
  }

  // The rock is dimmed first, so that what's written on it stays clear.
  dimmed = @dimmed(scene.survey.veins)
  marks.paint_wash(pen, layout, dimmed, "rgb(16 19 32 / 0.5)")

  // Rings, frames and crosses go under the outlines and the dates, so that they can't hide any.
  @paint_attention(pen, layout, scene.survey)
  for vein, cross in @crosses {
    rock = cross else continue
    marks.paint_cross(pen, layout, place_for_cross(layout, scene, vein) else continue, rock)
  }

  outlines = scene.survey.outlines
  for winter in [outlines.first, outlines.second] {
    if not @is_solved or (scene.time - F64(winter)).abs() < 0.45 {
      marks.paint_outline(pen, layout, scene.survey, winter)
    }
  }

  for cell, is_dimmed in dimmed {
    if scene.is_standing(cell) { @paint_writing(pen, layout, scene, cell, is_dimmed) }
  }
}

// A vein shows its cross once, on the undated block that has least of the outlines. If all that's
// left of it is dated, the cross hangs from a corner.
fn place_for_cross(layout: Layout, scene: Scene, vein: Int) -> (F64, F64)? {
  survey = scene.survey
  standing = survey.veins.blocks(vein).filter(cell => scene.is_standing(cell))
  undated = standing.filter(cell => survey.date(cell) is none)
  if undated.min_by(it => outlined_sides(survey, it)) is some(cell) {
    return layout.point(cell, 0.5, 0.5)
  }

  (cell, across, down) = try airiest_corner(survey, standing)
  layout.point(cell, 0.5 + 0.55 * F64(across), 0.5 + 0.55 * F64(down))
}

fn outlined_sides(survey: Survey, cell: Int) -> Int {
  exposure = Exposure.of(survey.grid(), survey.record.map(span => span.earliest), cell)
  [survey.outlines.first, survey.outlines.second].sum(winter => Side.all.count(side => {
    exposure.opens_after(side) <= winter < survey.record[cell].earliest
  }))
}

// The corner of these blocks whose neighbors go soonest, which has the least written around it.
// It's given as a block, and a step across and a step down from that.
fn airiest_corner(survey: Survey, blocks: [Int]) -> (Int, Int, Int)? {
  grid = survey.grid()
  corners = blocks.flat_map(cell => [(cell, -1, -1), (cell, -1, 1), (cell, 1, -1), (cell, 1, 1)])
  corners.min_by(
    ((cell, across, down)) => [(across, 0), (0, down), (across, down)].sum(((x, y)) => {
      (column, row) = (grid.column(cell) + x, grid.row(cell) + y)
      if grid.cell_at(column, row) is some(other) { return Int(survey.record[other].earliest) }
      if column < 0 or row < 0 { 0 } else { outlasts }
    })
  )
}

// A block shows the date on record, or else the date that follows from the labels.
fn Notes.paint_writing(self, pen: Pen, layout: Layout, scene: Scene, cell: Int, is_dimmed: Bool) {
  vein = scene.survey.veins.at(cell) else return
  if @givens[vein] is not none and not @is_solved { marks.paint_pin(pen, layout, cell) }
  if scene.survey.date(cell) is some(date) { return marks.paint_date(pen, layout, cell, date) }
  if @penciled[cell] is some(date) and not @is_solved {
    is_on_dark = is_dimmed or scene.labels[vein] == :hard
    marks.paint_penciled_date(pen, layout, cell, date, is_on_dark: is_on_dark)
  }
}

// Advice dims all but the blocks that it charts, those that cover them, and the first one's vein.
fn Notes.dimmed(self, veins: Veins) -> List<Bool> {
  first = @witnesses.first() else return List.filled(veins.grid.size(), false)
  lit = (@witnesses + @asked).flat_map(cell => veins.grid.neighbors(cell) + [cell])
  in_vein = whole_vein(veins, first)
  List.filled_by(veins.grid.size(), cell => {
    veins.at(cell) is not none and not lit.has(cell) and not in_vein[cell]
  })
}

fn Notes.paint_attention(self, pen: Pen, layout: Layout, survey: Survey) {
  veins = survey.veins
  if @hovered is some(cell) {
    marks.paint_wash(pen, layout, whole_vein(veins, cell), "rgb(255 255 255 / 0.16)")
  }

  if @selected is some(cell) {
    trace_border(pen, layout, whole_vein(veins, cell), 0.0)
    marks.stroke_cased(pen, marks.selection_color, (layout.block * 0.07).clamp(1.0, 4.0))
  }

  // A frame runs along the middle of its neighbor's ring. On a small face that would leave nothing
  // of the ring, so there the frame goes underneath.
  has_room = layout.block >= 24.0
  if not has_room { @paint_frames(pen, layout, survey) }
  if @selected is some(cell) and not @witnesses.has(cell) {
    marks.paint_ring(pen, layout, survey, cell, marks.selection_color)
  }

  for cell in @witnesses {
    marks.paint_ring(pen, layout, survey, cell, marks.witness_color)
  }

  if has_room { @paint_frames(pen, layout, survey) }
}

fn Notes.paint_frames(self, pen: Pen, layout: Layout, survey: Survey) {
  for cell in @asked {
    marks.paint_frame(pen, layout, survey, cell, @witnesses.has(cell))
  }
}

fn whole_vein(veins: Veins, cell: Int) -> List<Bool> {
  List.filled_by(veins.grid.size(), other => veins.at(other) == veins.at(cell))
}
