// The order in which everything is painted over the rock. The outlines and the dates come last, so
// that no other mark can hide or dim them (rule 17).
import browser
import ../rules/markings { Crosses, Labels }
import ../rules/weather { Winter }
import ./attention { Attention }
import ./brush { Pen }
import ./crosses { place_for_cross }
import ./layout { Layout }
import ./marks
import ./scene { Scene }

// `crosses` are those that no label hides, and `provisional` says which veins a trial has changed.
pub data Notes {
  is_solved: Bool,
  givens: Labels,
  crosses: Crosses,
  provisional: List<Bool>,
  penciled: List<Winter?>,
  attention: Attention,
}

pub fn Notes.paint(self, pen: Pen, layout: Layout, scene: Scene) {
  dimmed = @attention.dimmed(scene.survey.veins)
  @paint_hatching(pen, layout, scene)
  marks.paint_wash(pen, layout, dimmed, "rgb(16 19 32 / 0.5)")
  @attention.paint(pen, layout, scene.survey)
  @paint_crosses(pen, layout, scene)
  @paint_outlines(pen, layout, scene)
  for cell, is_dimmed in dimmed {
    if scene.is_standing(cell) { @paint_writing(pen, layout, scene, cell, is_dimmed) }
  }
}

fn Notes.paint_hatching(self, pen: Pen, layout: Layout, scene: Scene) {
  for cell, date in @penciled {
    vein = scene.survey.veins.at(cell) else continue
    if @provisional[vein] and scene.is_standing(cell) {
      marks.paint_hatching(pen, layout, cell, scene.opacity(cell), date is not none)
    }
  }
}

fn Notes.paint_crosses(self, pen: Pen, layout: Layout, scene: Scene) {
  for vein, cross in @crosses {
    rock = cross else continue
    marks.paint_cross(pen, layout, place_for_cross(layout, scene, vein) else continue, rock)
  }
}

// A solved face is left bare, but for its dates, and each outline as its winter goes by.
fn Notes.paint_outlines(self, pen: Pen, layout: Layout, scene: Scene) {
  outlines = scene.survey.outlines
  for winter in [outlines.first, outlines.second] {
    if not @is_solved or (scene.time - F64(winter)).abs() < 0.45 {
      marks.paint_outline(pen, layout, scene.survey, winter)
    }
  }
}

// A block shows the date on record, or else the date that follows from the labels.
fn Notes.paint_writing(self, pen: Pen, layout: Layout, scene: Scene, cell: Int, is_dimmed: Bool) {
  vein = scene.survey.veins.at(cell) else return
  if @givens[vein] is not none and not @is_solved { marks.paint_pin(pen, layout, cell) }
  if scene.survey.date(cell) is some(date) { return marks.paint_date(pen, layout, cell, date) }
  if @penciled[cell] is some(date) and not @is_solved {
    is_on_dark = is_dimmed or scene.labels[vein] == :hard
    marks.paint_penciled_date(pen, layout, cell, date, is_on_dark: is_on_dark)
  }
}
