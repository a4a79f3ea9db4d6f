// Paints what's being looked at: a wash on the vein under the pointer, and rings and frames.
import browser
import ../rules/survey { Survey }
import ../rules/veins { Veins }
import ./border { trace_border }
import ./brush { Pen }
import ./layout { Layout }
import ./marks

// `witnesses` are the blocks that the advice on show is about, and `asked` are those whose "Why?"
// is open.
pub data Attention { witnesses: List<Int>, asked: List<Int>, selected: Int?, hovered: Int? }

// Advice dims all but the blocks that it charts, those that cover them, and the first one's vein.
pub fn Attention.dimmed(self, veins: Veins) -> List<Bool> {
  first = @witnesses.first() else return List.filled(veins.grid.size(), false)
  lit = (@witnesses + @asked).flat_map(cell => veins.grid.neighbors(cell) + [cell])
  in_vein = whole_vein(veins, first)
  List.filled_by(veins.grid.size(), cell => {
    veins.at(cell) is not none and not lit.has(cell) and not in_vein[cell]
  })
}

pub fn Attention.paint(self, pen: Pen, layout: Layout, survey: Survey) {
  veins = survey.veins
  if @hovered is some(cell) {
    marks.paint_wash(pen, layout, whole_vein(veins, cell), "rgb(255 255 255 / 0.16)")
  }

  if @selected is some(cell) {
    trace_border(pen, layout, whole_vein(veins, cell), 0.0)
    marks.stroke_cased(pen, marks.selection_color, (layout.block * 0.07).clamp(1.0, 4.0))
  }

  if marks.frame_would_hide_ring(layout) {
    @paint_frames(pen, layout, survey)
    @paint_rings(pen, layout, survey)
  } else {
    @paint_rings(pen, layout, survey)
    @paint_frames(pen, layout, survey)
  }
}

fn Attention.paint_rings(self, pen: Pen, layout: Layout, survey: Survey) {
  if @selected is some(cell) and not @witnesses.has(cell) {
    marks.paint_ring(pen, layout, survey, cell, marks.selection_color)
  }

  for cell in @witnesses {
    marks.paint_ring(pen, layout, survey, cell, marks.witness_color)
  }
}

fn Attention.paint_frames(self, pen: Pen, layout: Layout, survey: Survey) {
  for cell in @asked {
    marks.paint_frame(pen, layout, survey, cell, @witnesses.has(cell))
  }
}

fn whole_vein(veins: Veins, cell: Int) -> List<Bool> {
  List.filled_by(veins.grid.size(), other => veins.at(other) == veins.at(cell))
}
