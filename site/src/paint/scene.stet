// Paints the whole picture from a plain description of it.
import browser
import ../rules/estimate { Labels }
import ../rules/grid { Side }
import ../rules/survey { Survey }
import ../rules/weather { Winter }
import ./border { trace_border }
import ./brush { Pen }
import ./layout { Layout }
import ./marks
import ./scenery
import ./stone { Stone, rock_color }

// `witnesses` are the blocks that the advice on show is about.
pub data Scene {
  survey: Survey,
  givens: Labels,
  labels: Labels,
  penciled: List<Winter?>,
  witnesses: List<Int>,
  selected: Int?,
  hovered: Int?,
}

pub fn Scene.paint(self, pen: Pen, layout: Layout) {
  scenery.paint_distance(pen, layout)
  scenery.paint_mountain(pen, layout)
  for cell in 0..layout.grid.size() {
    if @is_eye(cell) { marks.paint_eye(pen, layout, cell) }
    stone = @stone(cell) else continue
    (x, y) = layout.point(cell, 0.0, 0.0)
    pen.save()
    pen.translate(x, y)
    stone.paint(pen, layout.block)
    pen.restore()
  }

  marks.paint_outlines(pen, layout, @survey)
  for cell in 0..layout.grid.size() { @paint_writing(pen, layout, cell) }
  if not @witnesses.is_empty() { @paint_spotlight(pen, layout) }
  @paint_attention(pen, layout)
}

// Dims all but the witnesses, the blocks that cover them, and the first one's vein.
fn Scene.paint_spotlight(self, pen: Pen, layout: Layout) {
  lit = @witnesses.flat_map(cell => layout.grid.neighbors(cell) + [cell])
  in_vein = @whole_vein(@witnesses[0])
  dimmed = List.filled_by(layout.grid.size(), cell => {
    @survey.veins.at(cell) is not none and not lit.has(cell) and not in_vein[cell]
  })

  marks.paint_wash(pen, layout, dimmed, "rgb(16 19 32 / 0.6)")
}

fn Scene.paint_attention(self, pen: Pen, layout: Layout) {
  if @hovered is some(cell) {
    marks.paint_wash(pen, layout, @whole_vein(cell), "rgb(255 255 255 / 0.16)")
  }

  if @selected is some(cell) {
    trace_border(pen, layout, @whole_vein(cell), 0.0)
    marks.stroke_cased(pen, marks.selection_color, (layout.block * 0.07).clamp(2.0, 4.0))
    marks.paint_ring(pen, layout, cell, marks.selection_color)
  }

  for cell in @witnesses { marks.paint_ring(pen, layout, cell, marks.witness_color) }
}

fn Scene.whole_vein(self, cell: Int) -> List<Bool> {
  veins = @survey.veins
  List.filled_by(veins.grid.size(), other => veins.at(other) == veins.at(cell))
}

// A block shows the date on record, or else the date that follows from the labels.
fn Scene.paint_writing(self, pen: Pen, layout: Layout, cell: Int) {
  vein = @survey.veins.at(cell) else return
  if @givens[vein] is not none { marks.paint_pin(pen, layout, cell) }
  if @survey.date(cell) is some(date) { return marks.paint_date(pen, layout, cell, date) }
  if @penciled[cell] is some(date) {
    marks.paint_penciled_date(pen, layout, cell, date, is_on_dark: @labels[vein] == :hard)
  }
}

fn Scene.stone(self, cell: Int) -> Stone? {
  veins = @survey.veins
  vein = try veins.at(cell)
  rock = @labels[vein]
  color = if rock is some(known) { rock_color(known) } else { @unlabeled_color(cell) }
  seams = Side.all.filter(
    side => not (veins.grid.neighbor(cell, side) is some(other) and veins.at(other) == vein)
  )
  Stone { cell, rock, color, seams }
}

// Unlabeled stone is darker the more outlines it's inside, which shows which side of a line is in.
fn Scene.unlabeled_color(self, cell: Int) -> Str {
  earliest = @survey.record[cell].earliest
  if earliest <= @survey.outlines.first { return "#c3c1c4" }
  if earliest <= @survey.outlines.second { "#9d9ca3" } else { "#77777f" }
}

// The eye is a hollow with stone on all four sides.
fn Scene.is_eye(self, cell: Int) -> Bool {
  veins = @survey.veins
  veins.at(cell) is none and veins.grid.neighbors(cell).count(it => veins.at(it) is not none) == 4
}
