// Paints the whole picture from a plain description of it.
import browser
import ../rules/estimate { Labels }
import ../rules/grid { Side }
import ../rules/survey { Survey }
import ./brush { Pen }
import ./layout { Layout }
import ./marks
import ./scenery
import ./stone { Stone, rock_color }

pub data Scene { survey: Survey, labels: Labels }

pub fn Scene.paint(self, pen: Pen, layout: Layout) {
  scenery.paint_distance(pen, layout)
  scenery.paint_mountain(pen, layout)
  for cell in 0..layout.grid.size() {
    if @is_eye(cell) { marks.paint_eye(pen, layout, cell) }
    stone = @stone(cell) else continue
    (x, y) = layout.point(cell, 0.0, 0.0)
    pen.save()
    pen.translate(x, y)
    stone.paint(pen, layout.block)
    pen.restore()
  }

  marks.paint_outlines(pen, layout, @survey)
  for cell in 0..layout.grid.size() {
    if @survey.date(cell) is some(date) { marks.paint_date(pen, layout, cell, date) }
  }
}

fn Scene.stone(self, cell: Int) -> Stone? {
  veins = @survey.veins
  vein = try veins.at(cell)
  rock = @labels[vein]
  color = if rock is some(known) { rock_color(known) } else { @unlabeled_color(cell) }
  seams = Side.all.filter(
    side => not (veins.grid.neighbor(cell, side) is some(other) and veins.at(other) == vein)
  )
  Stone { cell, rock, color, seams }
}

// Unlabeled stone is darker the more outlines it's inside, which shows which side of a line is in.
fn Scene.unlabeled_color(self, cell: Int) -> Str {
  earliest = @survey.record[cell].earliest
  if earliest <= @survey.outlines.first { return "#c3c1c4" }
  if earliest <= @survey.outlines.second { "#9d9ca3" } else { "#77777f" }
}

// The eye is a hollow with stone on all four sides.
fn Scene.is_eye(self, cell: Int) -> Bool {
  veins = @survey.veins
  veins.at(cell) is none and veins.grid.neighbors(cell).count(it => veins.at(it) is not none) == 4
}
