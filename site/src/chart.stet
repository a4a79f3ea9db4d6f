// A block's winters laid out for reading: when each side is exposed, and the wear that adds up to.
import ./rules/argument { Step }
import ./rules/estimate { Estimate, Pace }
import ./rules/grid { Side }
import ./rules/survey { Span, Survey }
import ./rules/weather { Exposure, Winter, outlasts }

pub type Mark = covered | perhaps | exposed

pub data Bar { key side: Side, note: Text, marks: List<Mark> }
pub data Total { key title: Text, wear: List<Int> }

// Each list has an item for every winter from the first. The `marked` ones are those that matter.
pub data Chart { winters: Winter, bars: List<Bar>, totals: List<Total>, marked: Span }

// Charts all that's known of a block, up to the winter by which it's gone or the record ends.
pub fn Chart.of_block(survey: Survey, estimate: Estimate, cell: Int) -> Chart {
  recorded = survey.record[cell]
  winters = min(recorded.latest, survey.outlines.second)
  soonest = Exposure.of(survey.grid(), estimate.earliest, cell)
  latest = Exposure.of(survey.grid(), estimate.latest, cell)
  bars = Side.all.map(side => {
    cover = Span { earliest: soonest.opens_after(side), latest: latest.opens_after(side) }
    Bar { side, note: describe_cover(survey, cell, side, cover), marks: marks(cover, winters) }
  })

  (least, most) = (running_wear(latest, winters), running_wear(soonest, winters))
  totals: List<Total> = if least == most {
    [Total { title: "Wear", wear: least }]
  } else {
    [Total { title: "Wear, at least", wear: least }, Total { title: "Wear, at most", wear: most }]
  }

  Chart { winters, bars, totals, marked: recorded }
}

// Charts one step of an argument, with only the sides that come into it. At the slowest pace those
// are the winters of certain exposure, and at the fastest, all the winters of possible exposure.
pub fn Chart.of_step(survey: Survey, estimate: Estimate, pace: Pace, step: Step) -> Chart {
  winters = telling_winter(survey, pace, step)
  sides = Side.all.filter(side => step.exposure.is_open(side, winters))
  bars = sides.map(side => {
    fall = step.exposure.opens_after(side)
    neighbor = survey.grid().neighbor(step.cell, side)
    is_settled = fall == 0 or (neighbor is some(other) and estimate.span(other).date() == fall)
    cover = match pace {
      _ if is_settled => Span.exactly(fall)
      :slowest => Span { earliest: 1, latest: fall }
      :fastest => Span { earliest: fall, latest: outlasts }
    }

    counted = if pace == :slowest { Span.exactly(fall) } else { cover }
    Bar {
      side,
      note: describe_cover(survey, step.cell, side, cover),
      marks: marks(counted, winters),
    }
  })

  title = if pace == :slowest { "Wear, at least" } else { "Wear, at most" }
  totals: List<Total> = [Total { title, wear: running_wear(step.exposure, winters) }]
  Chart { winters, bars, totals, marked: Span.exactly(winters) }
}

// The winter by which a step's block must be gone, or else after which it must still be standing.
pub fn telling_winter(survey: Survey, pace: Pace, step: Step) -> Winter {
  if pace == :slowest { return step.fall }
  min(step.fall - 1, min(survey.record[step.cell].latest, survey.outlines.second))
}

fn running_wear(exposure: Exposure, winters: Winter) -> List<Int> {
  List.filled_by(winters, index => exposure.wear(index + 1))
}

// `cover` is when the block on that side fell.
fn marks(cover: Span, winters: Winter) -> List<Mark> {
  List.filled_by(winters, index => {
    if cover.latest <= index {
      Mark.exposed
    } else if cover.earliest <= index {
      :perhaps
    } else {
      :covered
    }
  })
}

fn describe_cover(survey: Survey, cell: Int, side: Side, cover: Span) -> Text {
  if cover.latest == 0 { return "open air" }
  name = survey.grid().name(survey.grid().neighbor(cell, side) else return "the mountain")
  if cover.earliest > survey.outlines.second { return "{name} stands" }
  if cover.date() is some(date) { return "{name} falls in {date}" }
  if cover.latest == outlasts { return "{name} in {cover.earliest} or later" }
  if cover.earliest == 1 {
    "{name} falls by {cover.latest}"
  } else {
    "{name} in {cover.earliest} to {cover.latest}"
  }
}
