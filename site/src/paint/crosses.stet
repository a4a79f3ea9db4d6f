// Finds where on the face a vein's cross should go.
import ../rules/grid { Side }
import ../rules/survey { Survey }
import ../rules/weather { Exposure, outlasts }
import ./layout { Layout }
import ./scene { Scene }

// A vein shows its cross once, on the undated block that has least of the outlines. If all that's
// left of it is dated, the cross hangs from a corner.
pub fn place_for_cross(layout: Layout, scene: Scene, vein: Int) -> (F64, F64)? {
  survey = scene.survey
  standing = survey.veins.blocks(vein).filter(cell => scene.is_standing(cell))
  undated = standing.filter(cell => survey.date(cell) is none)
  if undated.min_by(it => outlined_sides(survey, it)) is some(cell) {
    return layout.point(cell, 0.5, 0.5)
  }

  (cell, across, down) = try airiest_corner(survey, standing)
  layout.point(cell, 0.5 + 0.55 * F64(across), 0.5 + 0.55 * F64(down))
}

fn outlined_sides(survey: Survey, cell: Int) -> Int {
  exposure = Exposure.of(survey.grid(), survey.record.map(span => span.earliest), cell)
  [survey.outlines.first, survey.outlines.second].sum(winter => Side.all.count(side => {
    exposure.opens_after(side) <= winter < survey.record[cell].earliest
  }))
}

// The corner of these blocks whose neighbors go soonest, which has the least written around it.
// It's given as a block, and a step across and a step down from that.
fn airiest_corner(survey: Survey, blocks: [Int]) -> (Int, Int, Int)? {
  grid = survey.grid()
  corners = blocks.flat_map(cell => [(cell, -1, -1), (cell, -1, 1), (cell, 1, -1), (cell, 1, 1)])
  corners.min_by(
    ((cell, across, down)) => [(across, 0), (0, down), (across, down)].sum(((x, y)) => {
      (column, row) = (grid.column(cell) + x, grid.row(cell) + y)
      if grid.cell_at(column, row) is some(other) { return Int(survey.record[other].earliest) }
      if column < 0 or row < 0 { 0 } else { outlasts }
    })
  )
}
