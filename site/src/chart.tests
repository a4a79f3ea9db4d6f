import random
import ./rules/faces { Face }
import ./rules/markings { Labels }
import ./rules/puzzle { Puzzle }
import ./rules/samples { attempt_with, first_puzzle, hints_in_a_game }
import ./rules/weather { Rock }
import ./wording

// Each winter's total must be the last one plus the sides that the bars show as open.
fn adds_up(chart: Chart, wear: [Int], counts_perhaps: Bool) -> Bool {
  var sum = 0
  for column in 0..chart.winters.size {
    sum += chart.bars.count(bar => {
      bar.marks[column] == :exposed or (counts_perhaps and bar.marks[column] == :perhaps)
    })

    if wear[column] != sum { return false }
  }

  true
}

test "every block's chart adds up, and its true wear lies between the totals" {
  face = each(Face.all)
  puzzle = first_puzzle(face)
  estimate = Estimate.of(puzzle.survey, Markings.without_crosses(puzzle.givens))
  for cell, fall in puzzle.answer.falls {
    if fall == 0 { continue }
    chart = Chart.of_block(puzzle.survey, estimate, cell)
    (least, most) = (chart.totals[0].wear, chart.totals[chart.totals.size - 1].wear)
    expect adds_up(chart, least, false) and adds_up(chart, most, true)

    exposure = Exposure.of(puzzle.survey.grid(), puzzle.answer.falls, cell)
    for column, winter in chart.winters {
      expect least[column] <= exposure.wear(winter) <= most[column]
    }
  }
}

test "every chart in every hint adds up, and ends on the total that its sentence relies on" {
  face = each(Face.all)
  puzzle = first_puzzle(face)
  var labels = copy puzzle.givens
  while attempt_with(copy puzzle, labels).hint(none) is some(hint) {
    estimate = Estimate.of(puzzle.survey, Markings.without_crosses(labels))
    for refutation in hint.refutations {
      pace = refutation.argument.pace
      for index, step in refutation.argument.steps {
        chart = Chart.of_step(puzzle.survey, estimate, refutation.argument, index)
        wear = chart.totals[0].wear
        expect adds_up(chart, wear, true)
        expect (wear[wear.size - 1] >= step.hardness) == (pace == :slowest)
      }
    }

    labels[hint.vein] = hint.rock
  }
}

// The winters in which a bar's note says that the cover on its side may have fallen.
fn read_note(survey: Survey, cell: Int, bar: Bar) -> Span {
  if bar.note == "open air" { return Span.exactly(0) }
  if bar.note == "the mountain" { return Span.exactly(outlasts) }

  cover = survey.grid().neighbor(cell, bar.side) else panic("there's no block on that side")
  fate = bar.note.strip_prefix("{survey.grid().name(cover)} ") else panic("it names another block")
  if fate == "stands" {
    return Span { earliest: survey.outlines.second + 1, latest: outlasts }
  }

  range = fate.replace("falls by ", "1–").replace("falls in ", "").replace("+", "–{outlasts}")
  ends = range.replace("–", " ").words().list().filter_map(word => word.to_int())
  Span { earliest: ends[0], latest: ends[ends.size - 1] }
}

test "every note on a block's chart is true, and its bar says the same" (face: Face, seed: Int) {
  set_time_limit(120s)
  var rng = random.new(seed)
  puzzle = Puzzle.make(face.recipe(), seed)
  labels = puzzle.answer.rocks.map(rock => if rng.chance(0.3) { some(rock) } else { none })
  estimate = Estimate.of(puzzle.survey, Markings.without_crosses(labels))
  for cell, fall in puzzle.answer.falls {
    if fall == 0 { continue }
    chart = Chart.of_block(puzzle.survey, estimate, cell)
    truth = Exposure.of(puzzle.survey.grid(), puzzle.answer.falls, cell)
    for bar in chart.bars {
      noted = read_note(puzzle.survey, cell, bar)
      expect noted.has(truth.opens_after(bar.side))
      for column, winter in chart.winters {
        expect (bar.marks[column] == :exposed) == (winter > noted.latest)
        expect (bar.marks[column] == :covered) == (winter <= noted.earliest)
      }
    }
  }
}

// A side that faces the step before has to follow from that step. Any other has to be true.
fn read_step_chart(puzzle: Puzzle, estimate: Estimate, argument: Argument, index: Int) {
  (grid, step) = (puzzle.survey.grid(), argument.steps[index])
  chart = Chart.of_step(puzzle.survey, estimate, argument, index)
  truth = Exposure.of(grid, puzzle.answer.falls, step.cell)
  wear = chart.totals[0].wear
  expect adds_up(chart, wear, argument.pace == :fastest)
  expect (wear[wear.size - 1] >= step.hardness) == (argument.pace == :slowest)
  for side in Side.all {
    faces_cause = index > 0 and grid.neighbor(step.cell, side) == argument.steps[index - 1].cell
    fall = if faces_cause { argument.steps[index - 1].fall } else { truth.opens_after(side) }
    if chart.bars.first_where(it => it.side == side) is some(bar) {
      expect read_note(puzzle.survey, step.cell, bar).has(fall)
    } else {
      // "Wear, at most" can only leave out a side that stayed covered.
      expect not faces_cause and (argument.pace == :slowest or fall >= chart.marked.latest)
    }
  }
}

test "a hint's charts rest on nothing but the truth and the step before" (face: Face, seed: Int) {
  set_time_limit(120s)
  puzzle = Puzzle.make(face.recipe(), seed)
  for (markings, hint) in hints_in_a_game(puzzle, seed) {
    estimate = Estimate.of(puzzle.survey, markings)
    for refutation in hint.refutations {
      for index in 0..refutation.argument.steps.size {
        read_step_chart(puzzle, estimate, refutation.argument, index)
      }
    }
  }
}

test "whatever the labels, a clash's chart adds up to what its sentence relies on" (
  face: Face,
  seed: Int,
) {
  set_time_limit(120s)
  var rng = random.new(seed)
  puzzle = Puzzle.make(face.recipe(), seed)
  for slip_rate in [0.05, 0.2, 1.0] {
    // A slip is any rock, or no label at all.
    attempt = attempt_with(copy puzzle, puzzle.answer.rocks.map(rock => {
      if rng.chance(slip_rate) { Rock.all.get(rng.below(4)) } else { some(rock) }
    }))

    clash = attempt.clash() else continue
    chart = Chart.of_step(puzzle.survey, Estimate.of(puzzle.survey, attempt.markings), clash, 0)
    wear = chart.totals[0].wear
    expect adds_up(chart, wear, clash.pace == :fastest)
    expect (wear[wear.size - 1] >= clash.steps[0].hardness) == (clash.pace == :slowest)
  }
}

// What a reader would ask of a bar, going by its note and its marks and by the record.
fn expected_question(survey: Survey, chart: Chart, cell: Int, bar: Bar) -> Limit? {
  cover = try survey.grid().neighbor(cell, bar.side)
  (noted, recorded) = (read_note(survey, cell, bar), survey.record[cover])
  pace: Pace = if chart.totals[0].title == "Wear, at most" { :fastest } else { :slowest }
  for column, winter in chart.winters {
    if pace == :fastest and bar.marks[column] == :covered and winter > recorded.earliest {
      return Limit { cell: cover, pace, winter: noted.earliest - 1 }
    }

    if pace == :slowest and bar.marks[column] == :exposed and winter <= recorded.latest {
      return Limit { cell: cover, pace, winter: noted.latest }
    }
  }

  none
}

// Checks which bars offer "Why?", and returns what they ask.
fn read_questions(survey: Survey, chart: Chart, cell: Int, cause: Int?) -> List<Limit> {
  for bar in chart.bars {
    faces_cause = cause is some(before) and survey.grid().neighbor(cell, bar.side) == before
    expect bar.question
      == (if faces_cause { none } else { expected_question(survey, chart, cell, bar) })
  }

  chart.bars.filter_map(bar => bar.question)
}

// The rock that a block should be taken as, and how a sentence about it should open.
fn expected_opening(survey: Survey, markings: Markings, cell: Int, is_gone: Bool) -> (Rock, Text) {
  vein = survey.veins.at(cell) else panic("air needs no reason")
  match (markings.labels[vein], markings.crosses.get(vein) else none, is_gone) {
    (some(label), _, _) => (label, "Being")
    (none, some(:hard), true) => (:medium, "With hard crossed out, even if it's")
    (none, some(:soft), false) => (:medium, "With soft crossed out, even if it's")
    (none, _, true) => (:hard, "Even if it's")
    (none, _, false) => (:soft, "Even if it's")
  }
}

// Checks that a sentence and a chart force their limit, and returns the chart.
fn read_answer(survey: Survey, markings: Markings, estimate: Estimate, limit: Limit) -> Chart {
  reason = Reason.of(survey, markings, estimate, limit)
  chart = Chart.of_reason(survey, estimate, reason)
  (is_gone, wear) = (limit.pace == :slowest, chart.totals[0].wear)
  (rock, opening) = expected_opening(survey, markings, limit.cell, is_gone)
  expect adds_up(chart, wear, not is_gone) and chart.winters.last() == limit.winter
  expect (wear[wear.size - 1] >= rock.hardness) == is_gone

  fate = if is_gone { "is gone by" } else { "still stands after" }
  sentence = wording.explanation(survey, markings, reason)
  name = survey.grid().name(limit.cell)
  expect sentence.starts_with("{opening} {rock.name}, {name} {fate} winter {limit.winter}, ")
  expect sentence.contains(if is_gone { "reaches {rock.hardness}" } else { "of {rock.hardness}" })

  // "At most" can only leave out a side that the record keeps covered.
  recorded = Exposure.of(survey.grid(), survey.record.map(span => span.earliest), limit.cell)
  for side in Side.all {
    expect is_gone
      or chart.bars.any(bar => bar.side == side)
      or not recorded.is_open(side, limit.winter)
  }

  chart
}

// Presses every "Why?" that an argument leads to, and returns each limit with its chart.
fn ask_everything(survey: Survey, markings: Markings, argument: Argument) -> Map<Limit, Chart> {
  estimate = Estimate.of(survey, markings)
  var waiting = List<Limit>(), answers = Map<Limit, Chart>()
  for index, step in argument.steps {
    cause: Int? = if index == 0 { none } else { argument.steps[index - 1].cell }
    chart = Chart.of_step(survey, estimate, argument, index)
    waiting.append(read_questions(survey, chart, step.cell, cause))
  }

  while waiting.pop() is some(limit) {
    if answers.has(limit) { continue }
    chart = read_answer(survey, markings, estimate, limit)
    further = read_questions(survey, chart, limit.cell, none)
    expect further.all(next => next.winter < limit.winter)
    waiting.append(further)
    answers[limit] = chart
  }

  answers
}

test "every Why in a hint is offered by the rule, forces its limit, and is true" (
  face: Face,
  seed: Int,
) {
  set_time_limit(120s)
  puzzle = Puzzle.make(face.recipe(), seed)
  (survey, falls) = (puzzle.survey, puzzle.answer.falls)
  for (markings, hint) in hints_in_a_game(puzzle, seed) {
    for refutation in hint.refutations {
      for limit, chart in ask_everything(survey, markings, refutation.argument) {
        expect (falls[limit.cell] <= limit.winter) == (limit.pace == :slowest)
        truth = Exposure.of(survey.grid(), falls, limit.cell)
        for bar in chart.bars {
          expect read_note(survey, limit.cell, bar).has(truth.opens_after(bar.side))
        }
      }
    }
  }
}

test "whatever the labels, every Why in a check is offered by the rule, and forces its limit" (
  face: Face,
  seed: Int,
) {
  set_time_limit(120s)
  var rng = random.new(seed)
  puzzle = Puzzle.make(face.recipe(), seed)
  for slip_rate in [0.02, 0.05, 0.1, 0.2, 1.0] {
    attempt = attempt_with(copy puzzle, puzzle.answer.rocks.map(rock => {
      if rng.chance(slip_rate) { Rock.all.get(rng.below(4)) } else { some(rock) }
    }))

    _ = ask_everything(puzzle.survey, attempt.markings, attempt.clash() else continue)
  }
}

test "a check and its Why name just the crosses that they rely on, and right ones never clash" (
  face: Face,
  seed: Int,
) {
  set_time_limit(120s)
  var rng = random.new(seed)
  puzzle = Puzzle.make(face.recipe(), seed)
  survey = puzzle.survey
  for slip_rate in [0.0, 0.1, 0.3, 1.0] {
    labels: Labels =
      puzzle.answer.rocks.map(rock => if rng.chance(0.4) { some(rock) } else { none })
    crosses = puzzle.answer.rocks.map(rock => {
      cross = Rock.all.get(rng.below(4))
      if cross != rock or rng.chance(slip_rate) { cross } else { none }
    })

    attempt = attempt_with(copy puzzle, labels, crosses: crosses)
    estimate = Estimate.of(survey, attempt.markings)
    if slip_rate == 0.0 {
      expect attempt.clash() is none
      for cell, fall in puzzle.answer.falls {
        expect estimate.span(cell).has(fall)
        expect (estimate.penciled_date(survey, attempt.markings.labels, cell) else fall) == fall
      }
    }

    clash = attempt.clash() else continue
    (step, is_gone) = (clash.steps[0], clash.pace == :slowest)
    (rock, opening) = expected_opening(survey, attempt.markings, step.cell, is_gone)
    sentence = wording.conclusion(survey, attempt.markings, none, clash.pace, step)
    expect sentence.starts_with("{opening} {rock.name}, {survey.grid().name(step.cell)} would ")
    expect step.hardness == rock.hardness
    _ = ask_everything(survey, attempt.markings, clash)
  }
}
