// A block's winters laid out for reading: when each side is exposed, and the wear that adds up to.
import ./rules/argument { Argument, Premises, Step }
import ./rules/estimate { Estimate, Pace }
import ./rules/grid { Side }
import ./rules/markings { Markings }
import ./rules/reason { Limit, Reason }
import ./rules/survey { Span, Survey }
import ./rules/weather { Exposure, Winter, outlasts }

// A chart keeps at least this many winters, even if nothing happens in some of them.
const fewest_winters = 6

pub type Mark = covered | perhaps | exposed

// A bar offers "Why?" if it has a `question`.
pub data Bar { key side: Side, note: Text, marks: List<Mark>, question: Limit? = none }
pub data Total { key title: Text, wear: List<Int> }

// A bar or a total has an item for each of the `winters`. The `marked` ones are those that matter.
pub data Chart { winters: List<Winter>, bars: List<Bar>, totals: List<Total>, marked: Span }

// Charts all that's known of a block, up to the winter by which it's gone or the record ends.
pub fn Chart.of_block(survey: Survey, estimate: Estimate, cell: Int) -> Chart {
  marked = survey.record[cell]
  soonest = Exposure.of(survey.grid(), estimate.earliest, cell)
  latest = Exposure.of(survey.grid(), estimate.latest, cell)
  winters = winters_until(min(marked.latest, survey.outlines.second), soonest)
  bars = Side.all.map(side => {
    cover = Span { earliest: soonest.opens_after(side), latest: latest.opens_after(side) }
    Bar { side, note: describe_cover(survey, cell, side, cover), marks: marks(cover, winters) }
  })

  least = total("Wear, at least", latest, winters)
  most = total("Wear, at most", soonest, winters)
  totals: List<Total> = if least.wear == most.wear {
    [total("Wear", latest, winters)]
  } else {
    [least, most]
  }

  Chart { winters, bars, totals, marked }
}

// Charts one step of an argument.
pub fn Chart.of_step(survey: Survey, estimate: Estimate, argument: Argument, index: Int) -> Chart {
  require 0 <= index < argument.steps.size and 0 <= argument.steps[index].cell < survey.record.size
  claim result.marked == Span.exactly(telling_winter(survey, argument.pace, argument.steps[index]))

  // "At most" rests on all four sides. So each has a bar, unless the record alone keeps it covered.
  claim if argument.pace == :fastest {
    every side: Side {
      if survey.grid().neighbor(argument.steps[index].cell, side) is some(cover) {
        survey.record[cover].earliest >= result.marked.latest
          or any bar in result.bars { bar.side == side }
      }
    }
  }

  claim every bar in result.bars {
    bar.question == reason_in_step(survey, argument, index).question(survey, bar.side)
  }

  Chart.of_reason(survey, estimate, reason_in_step(survey, argument, index))
}

// Whatever a step's chart asks is a limit that has an answer. The markings `assumed` may be any.
pub proof fn steps_ask_what_has_an_answer(
  survey: Survey,
  markings: Markings,
  assumed: Markings,
  argument: Argument,
  index: Int,
) {
  require markings.labels.size == survey.veins.count() == assumed.labels.size
  require 0 <= index < argument.steps.size

  spec estimate = Estimate.of(survey, markings)

  require Premises.of(survey, assumed, estimate, argument.pace).are_refuted_by(argument.steps, none)

  claim if Chart.of_step(survey, estimate, argument, index) returns chart {
    every bar in chart.bars {
      if bar.question is some(limit) { limit.is_found_by(survey, estimate) }
    }
  }

  prove if reason_in_step(survey, argument, index) returns reason {
    every side: Side {
      if reason.question(survey, side) is some(limit) { limit.is_found_by(survey, estimate) }
    }
  }
}

fn reason_in_step(survey: Survey, argument: Argument, index: Int) -> Reason {
  (pace, step) = (argument.pace, argument.steps[index])
  Reason {
    limit: Limit { cell: step.cell, pace, winter: telling_winter(survey, pace, step) },
    exposure: step.exposure,
    hardness: step.hardness,
    cause: if index == 0 { none } else { argument.steps[index - 1].cell },
  }
}

// Charts a step or the answer to a "Why?", with only the sides that come into it. At the slowest
// pace it has the winters of certain exposure, and at the fastest, all the winters of possible
// exposure.
pub fn Chart.of_reason(survey: Survey, estimate: Estimate, reason: Reason) -> Chart {
  require 0 <= reason.limit.cell < survey.record.size
  claim result.marked == Span.exactly(reason.limit.winter)

  // Every question is offered, and on its own side's bar.
  claim every bar in result.bars { bar.question == reason.question(survey, bar.side) }
  claim every side: Side {
    reason.question(survey, side) is none or any bar in result.bars { bar.side == side }
  }

  // The total is the reason's wear, and it ends at the limit's winter.
  claim result.totals.size == 1
  claim result.totals[0].wear == result.winters.map(winter => reason.exposure.wear(winter))
  claim reason.limit.winter == 0 or result.winters.last() == reason.limit.winter

  // It adds up: it starts from nothing, and grows by the bars that aren't covered in each winter.
  claim every column, wear in result.totals[0].wear {
    before = if column == 0 { 0 } else { result.totals[0].wear[column - 1] }
    wear == before + result.bars.count(bar => bar.marks.get(column) != Mark.covered)
  }

  (cell, pace, last) = (reason.limit.cell, reason.limit.pace, reason.limit.winter)
  winters = winters_until(last, reason.exposure)

  // The side toward the previous step's block is the point of the step, even if it stays covered.
  // So is a side that the count needs to have stayed covered, when the record doesn't say that.
  sides = Side.all.filter(side => {
    if reason.exposure.is_open(side, last) { return true }
    neighbor = survey.grid().neighbor(cell, side) else return false
    reason.cause == neighbor or (pace == :fastest and survey.record[neighbor].earliest < last)
  })

  bars = sides.map(side => {
    cover = cover_in_reason(survey, estimate, reason, side)
    counted = if pace == :slowest { Span.exactly(cover.latest) } else { cover }
    Bar {
      side,
      note: describe_cover(survey, cell, side, cover),
      marks: marks(counted, winters),
      question: reason.question(survey, side),
    }
  })

  prove every column, winter in winters {
    bars.count(bar => bar.marks.get(column) != Mark.covered)
      == Side.all.count(side => reason.exposure.is_open(side, winter))
  } by {
    prove every i, bar in bars {
      (bar.marks.get(column) != Mark.covered) == reason.exposure.is_open(sides[i], winter)
    }

    prove bars.count(bar => bar.marks.get(column) != Mark.covered)
      == sides.count(side => reason.exposure.is_open(side, winter))
  }

  title = if pace == :slowest { "Wear, at least" } else { "Wear, at most" }
  Chart {
    winters,
    bars,
    totals: [total(title, reason.exposure, winters)],
    marked: Span.exactly(last),
  }
}

// The winter by which a step's block must be gone, or else after which it must still be standing.
pub fn telling_winter(survey: Survey, pace: Pace, step: Step) -> Winter {
  if pace == :slowest { return step.fall }
  min(step.fall - 1, min(survey.record[step.cell].latest, survey.outlines.second))
}

// A reason has only a limit on each neighbor's fall, unless the neighbor's date is known anyway.
fn cover_in_reason(survey: Survey, estimate: Estimate, reason: Reason, side: Side) -> Span {
  limit = reason.exposure.opens_after(side)
  neighbor = survey.grid().neighbor(reason.limit.cell, side) else return Span.exactly(limit)
  if estimate.span(neighbor).date() == limit { return Span.exactly(limit) }
  if reason.limit.pace == :slowest {
    Span { earliest: 1, latest: limit }
  } else {
    Span { earliest: limit, latest: outlasts }
  }
}

// Leaves out the early winters in which a buried block took no wear, all but the last of them.
fn winters_until(last: Winter, exposure: Exposure) -> List<Winter> {
  claim every column, winter in result { 1 <= winter == last + 1 - result.size + column }
  claim if result.first() is some(first) { exposure.wear(first - 1) == 0 } else { last == 0 }

  last_buried = Side.all.map(side => exposure.opens_after(side)).min() else 0
  first = max(1, min(last_buried, last + 1 - fewest_winters))
  List.filled_by(last + 1 - first, index => first + index)
}

fn total(title: Str, exposure: Exposure, winters: [Winter]) -> Total {
  Total { title, wear: winters.map(winter => exposure.wear(winter)) }
}

// `cover` is when the block on that side fell.
fn marks(cover: Span, winters: [Winter]) -> List<Mark> {
  winters.map(winter => {
    if cover.latest < winter { return Mark.exposed }
    if cover.earliest < winter { Mark.perhaps } else { Mark.covered }
  })
}

fn describe_cover(survey: Survey, cell: Int, side: Side, cover: Span) -> Text {
  if cover.latest == 0 { return "open air" }
  name = survey.grid().name(survey.grid().neighbor(cell, side) else return "the mountain")
  if cover.earliest > survey.outlines.second { return "{name} stands" }
  if cover.date() is some(date) { return "{name} falls in {date}" }
  if cover.latest == outlasts { return "{name} falls in {cover.earliest}+" }
  if cover.earliest == 1 { return "{name} falls by {cover.latest}" }
  "{name} falls in {cover.earliest}–{cover.latest}"
}
