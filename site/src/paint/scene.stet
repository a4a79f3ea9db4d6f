// Paints the whole picture from a plain description of it.
import browser
import ../rules/estimate { Estimate }
import ../rules/grid { Side }
import ../rules/markings { Labels }
import ../rules/survey { Survey }
import ../rules/weather { Exposure }
import ./brush { Pen }
import ./layout { Layout }
import ./marks
import ./scenery
import ./seasons { tumbled }
import ./stone { Stone, rock_color }

// A faint scar remembers the face as it was carved.
const scar_color = "rgb(24 28 48 / 0.2)"

// The face at some `time`, which is counted in winters.
pub data Scene { survey: Survey, labels: Labels, falls: Estimate, time: F64, has_snowfall: Bool }

pub fn Scene.paint_background(self, pen: Pen, layout: Layout) {
  scenery.paint_distance(pen, layout)
  scenery.paint_mountain(pen, layout)

  stones = @stones()
  marks.paint_wash(pen, layout, @survey.record.map(span => span.latest > 0), scar_color)
  for stone in stones {
    if @progress(stone.cell) == 1.0 { seasons.paint_rubble(pen, layout, stone) }
  }

  for cell in 0..layout.grid.size() {
    if @is_eye(cell) { scenery.paint_eye(pen, layout, cell) }
  }

  for stone in stones {
    if @is_standing(stone.cell) { @paint_standing(pen, layout, stone) }
  }
}

// What's falling passes in front of the notes on the face.
pub fn Scene.paint_foreground(self, pen: Pen, layout: Layout) {
  for stone in @stones() {
    progress = @progress(stone.cell)
    if 0.0 < progress < 1.0 { seasons.paint_tumbling(pen, layout, stone, progress) }
  }

  if @has_snowfall { seasons.paint_snowfall(pen, layout, @time) }
}

fn Scene.progress(self, cell: Int) -> F64 { tumbled(@falls.latest[cell], @time) }

// Whether the block may still be in its place.
pub fn Scene.is_standing(self, cell: Int) -> Bool { @progress(cell) == 0.0 }

// A block that may or may not have fallen by now is drawn faintly.
pub fn Scene.opacity(self, cell: Int) -> F64 { 1.0 - 0.65 * tumbled(@falls.earliest[cell], @time) }

fn Scene.paint_standing(self, pen: Pen, layout: Layout, stone: Stone) {
  (x, y) = layout.point(stone.cell, 0.0, 0.0)
  exposure = Exposure.of(layout.grid, @falls.latest, stone.cell)
  pen.save()
  pen.translate(x, y)
  pen.global_alpha = @opacity(stone.cell)
  stone.paint(pen, layout.block)
  if @time > 0.0 {
    seasons.paint_cracks(pen, stone, layout.block, exposure.wear(seasons.winters_worn(@time)))
    snow = (@time - F64(exposure.top)).clamp(0.0, 1.0)
    if snow > 0.0 { seasons.paint_snowcap(pen, layout.block, snow) }
  }

  pen.restore()
}

fn Scene.stones(self) -> List<Stone> {
  List.filled_by(@survey.record.size, cell => @stone(cell)).filter_map(it => it)
}

fn Scene.stone(self, cell: Int) -> Stone? {
  veins = @survey.veins
  vein = try veins.at(cell)
  rock = @labels[vein]
  color = if rock is some(known) { rock_color(known) } else { @unlabeled_color(cell) }
  seams = Side.all.filter(side => {
    other = veins.grid.neighbor(cell, side) else return true
    veins.at(other) != vein or not @is_standing(other) or not @is_standing(cell)
  })

  Stone { cell, rock, color, seams }
}

// Unlabeled stone is darker the more outlines it's inside, which shows which side of a line is in.
fn Scene.unlabeled_color(self, cell: Int) -> Str {
  earliest = @survey.record[cell].earliest
  if earliest <= @survey.outlines.first { return "#c3c1c4" }
  if earliest <= @survey.outlines.second { "#9d9ca3" } else { "#77777f" }
}

// The eye is a hollow with stone on all four sides, and it lasts while two of them stand.
fn Scene.is_eye(self, cell: Int) -> Bool {
  veins = @survey.veins
  around = veins.grid.neighbors(cell).filter(other => veins.at(other) is not none)
  veins.at(cell) is none and around.size == 4 and around.count(other => @is_standing(other)) >= 2
}
