import ./rules/attempt { Attempt }
import ./rules/faces { Face }
import ./rules/puzzle { Puzzle }

// Each winter's total must be the last one plus the sides that the bars show as open.
fn adds_up(chart: Chart, wear: [Int], counts_perhaps: Bool) -> Bool {
  var sum = 0
  for column in 0..chart.winters.size {
    sum += chart.bars.count(bar => {
      bar.marks[column] == :exposed or (counts_perhaps and bar.marks[column] == :perhaps)
    })

    if wear[column] != sum { return false }
  }

  true
}

test "every block's chart adds up, and its true wear lies between the totals" {
  face = each(Face.all)
  puzzle = Puzzle.make(face.recipe(), face.first_seed)
  estimate = Estimate.of(puzzle.survey, puzzle.givens)
  for cell, fall in puzzle.answer.falls {
    if fall == 0 { continue }
    chart = Chart.of_block(puzzle.survey, estimate, cell)
    (least, most) = (chart.totals[0].wear, chart.totals[chart.totals.size - 1].wear)
    expect adds_up(chart, least, false) and adds_up(chart, most, true)

    exposure = Exposure.of(puzzle.survey.grid(), puzzle.answer.falls, cell)
    for column, winter in chart.winters {
      expect least[column] <= exposure.wear(winter) <= most[column]
    }
  }
}

test "every chart in every hint adds up, and ends on the total that its sentence relies on" {
  face = each(Face.all)
  puzzle = Puzzle.make(face.recipe(), face.first_seed)
  var labels = copy puzzle.givens
  while Attempt.resume(copy puzzle, labels).hint(none) is some(hint) {
    estimate = Estimate.of(puzzle.survey, labels)
    for refutation in hint.refutations {
      pace = refutation.argument.pace
      for index, step in refutation.argument.steps {
        chart = Chart.of_step(puzzle.survey, estimate, refutation.argument, index)
        wear = chart.totals[0].wear
        expect adds_up(chart, wear, true)
        expect (wear[wear.size - 1] >= step.hardness) == (pace == :slowest)
      }
    }

    labels[hint.vein] = hint.rock
  }
}
