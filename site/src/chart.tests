import random
import ./rules/attempt { Attempt }
import ./rules/faces { Face }
import ./rules/puzzle { Puzzle }
import ./rules/samples { hints_in_a_game }
import ./rules/weather { Rock }

// Each winter's total must be the last one plus the sides that the bars show as open.
fn adds_up(chart: Chart, wear: [Int], counts_perhaps: Bool) -> Bool {
  var sum = 0
  for column in 0..chart.winters.size {
    sum += chart.bars.count(bar => {
      bar.marks[column] == :exposed or (counts_perhaps and bar.marks[column] == :perhaps)
    })

    if wear[column] != sum { return false }
  }

  true
}

test "every block's chart adds up, and its true wear lies between the totals" {
  face = each(Face.all)
  puzzle = Puzzle.make(face.recipe(), face.first_seed)
  estimate = Estimate.of(puzzle.survey, puzzle.givens)
  for cell, fall in puzzle.answer.falls {
    if fall == 0 { continue }
    chart = Chart.of_block(puzzle.survey, estimate, cell)
    (least, most) = (chart.totals[0].wear, chart.totals[chart.totals.size - 1].wear)
    expect adds_up(chart, least, false) and adds_up(chart, most, true)

    exposure = Exposure.of(puzzle.survey.grid(), puzzle.answer.falls, cell)
    for column, winter in chart.winters {
      expect least[column] <= exposure.wear(winter) <= most[column]
    }
  }
}

test "every chart in every hint adds up, and ends on the total that its sentence relies on" {
  face = each(Face.all)
  puzzle = Puzzle.make(face.recipe(), face.first_seed)
  var labels = copy puzzle.givens
  while Attempt.resume(copy puzzle, labels).hint(none) is some(hint) {
    estimate = Estimate.of(puzzle.survey, labels)
    for refutation in hint.refutations {
      pace = refutation.argument.pace
      for index, step in refutation.argument.steps {
        chart = Chart.of_step(puzzle.survey, estimate, refutation.argument, index)
        wear = chart.totals[0].wear
        expect adds_up(chart, wear, true)
        expect (wear[wear.size - 1] >= step.hardness) == (pace == :slowest)
      }
    }

    labels[hint.vein] = hint.rock
  }
}

// The winters in which a bar's note says that the cover on its side may have fallen.
fn read_note(survey: Survey, cell: Int, bar: Bar) -> Span {
  if bar.note == "open air" { return Span.exactly(0) }
  if bar.note == "the mountain" { return Span.exactly(outlasts) }

  cover = survey.grid().neighbor(cell, bar.side) else panic("there's no block on that side")
  fate = bar.note.strip_prefix("{survey.grid().name(cover)} ") else panic("it names another block")
  if fate == "stands" {
    return Span { earliest: survey.outlines.second + 1, latest: outlasts }
  }

  range = fate.replace("falls by ", "1–").replace("falls in ", "").replace("+", "–{outlasts}")
  ends = range.replace("–", " ").words().list().filter_map(word => word.to_int())
  Span { earliest: ends[0], latest: ends[ends.size - 1] }
}

test "every note on a block's chart is true, and its bar says the same" (face: Face, seed: Int) {
  set_time_limit(120s)
  var rng = random.new(seed)
  puzzle = Puzzle.make(face.recipe(), seed)
  labels = puzzle.answer.rocks.map(rock => if rng.chance(0.3) { some(rock) } else { none })
  estimate = Estimate.of(puzzle.survey, labels)
  for cell, fall in puzzle.answer.falls {
    if fall == 0 { continue }
    chart = Chart.of_block(puzzle.survey, estimate, cell)
    truth = Exposure.of(puzzle.survey.grid(), puzzle.answer.falls, cell)
    for bar in chart.bars {
      noted = read_note(puzzle.survey, cell, bar)
      expect noted.has(truth.opens_after(bar.side))
      for column, winter in chart.winters {
        expect (bar.marks[column] == :exposed) == (winter > noted.latest)
        expect (bar.marks[column] == :covered) == (winter <= noted.earliest)
      }
    }
  }
}

// A side that faces the step before has to follow from that step. Any other has to be true.
fn read_step_chart(puzzle: Puzzle, estimate: Estimate, argument: Argument, index: Int) {
  (grid, step) = (puzzle.survey.grid(), argument.steps[index])
  chart = Chart.of_step(puzzle.survey, estimate, argument, index)
  truth = Exposure.of(grid, puzzle.answer.falls, step.cell)
  wear = chart.totals[0].wear
  expect adds_up(chart, wear, argument.pace == :fastest)
  expect (wear[wear.size - 1] >= step.hardness) == (argument.pace == :slowest)
  for side in Side.all {
    faces_cause = index > 0 and grid.neighbor(step.cell, side) == argument.steps[index - 1].cell
    fall = if faces_cause { argument.steps[index - 1].fall } else { truth.opens_after(side) }
    if chart.bars.first_where(it => it.side == side) is some(bar) {
      expect read_note(puzzle.survey, step.cell, bar).has(fall)
    } else {
      // "Wear, at most" can only leave out a side that stayed covered.
      expect not faces_cause and (argument.pace == :slowest or fall >= chart.marked.latest)
    }
  }
}

test "a hint's charts rest on nothing but the truth and the step before" (face: Face, seed: Int) {
  set_time_limit(120s)
  puzzle = Puzzle.make(face.recipe(), seed)
  for (labels, hint) in hints_in_a_game(puzzle, seed) {
    estimate = Estimate.of(puzzle.survey, labels)
    for refutation in hint.refutations {
      for index in 0..refutation.argument.steps.size {
        read_step_chart(puzzle, estimate, refutation.argument, index)
      }
    }
  }
}

test "whatever the labels, a clash's chart adds up to what its sentence relies on" (
  face: Face,
  seed: Int,
) {
  set_time_limit(120s)
  var rng = random.new(seed)
  puzzle = Puzzle.make(face.recipe(), seed)
  for slip_rate in [0.05, 0.2, 1.0] {
    // A slip is any rock, or no label at all.
    attempt = Attempt.resume(copy puzzle, puzzle.answer.rocks.map(rock => {
      if rng.chance(slip_rate) { Rock.all.get(rng.below(4)) } else { some(rock) }
    }))

    clash = attempt.clash() else continue
    chart = Chart.of_step(puzzle.survey, Estimate.of(puzzle.survey, attempt.labels), clash, 0)
    wear = chart.totals[0].wear
    expect adds_up(chart, wear, clash.pace == :fastest)
    expect (wear[wear.size - 1] >= clash.steps[0].hardness) == (clash.pace == :slowest)
  }
}
