// A block's winters laid out for reading: when each side is exposed, and the wear that adds up to.
import ./rules/estimate { Estimate }
import ./rules/grid { Side }
import ./rules/survey { Span, Survey }
import ./rules/weather { Exposure, Winter, outlasts }

pub type Mark = covered | perhaps | exposed

pub data Bar { key side: Side, note: Text, marks: List<Mark> }
pub data Total { key title: Text, wear: List<Int> }

// Each list has an item for every winter from the first. `recorded` is when the block fell.
pub data Chart { winters: Winter, bars: List<Bar>, totals: List<Total>, recorded: Span }

// Charts all that's known of a block, up to the winter by which it's gone or the record ends.
pub fn Chart.of_block(survey: Survey, estimate: Estimate, cell: Int) -> Chart {
  recorded = survey.record[cell]
  winters = min(recorded.latest, survey.outlines.second)
  soonest = Exposure.of(survey.grid(), estimate.earliest, cell)
  latest = Exposure.of(survey.grid(), estimate.latest, cell)
  bars = Side.all.map(side => {
    cover = Span { earliest: soonest.opens_after(side), latest: latest.opens_after(side) }
    Bar { side, note: describe_cover(survey, cell, side, cover), marks: marks(cover, winters) }
  })

  (least, most) = (running_wear(latest, winters), running_wear(soonest, winters))
  totals: List<Total> = if least == most {
    [Total { title: "Wear", wear: least }]
  } else {
    [Total { title: "Wear, at least", wear: least }, Total { title: "Wear, at most", wear: most }]
  }

  Chart { winters, bars, totals, recorded }
}

fn running_wear(exposure: Exposure, winters: Winter) -> List<Int> {
  List.filled_by(winters, index => exposure.wear(index + 1))
}

// `cover` is when the block on that side fell.
fn marks(cover: Span, winters: Winter) -> List<Mark> {
  List.filled_by(winters, index => {
    if cover.latest <= index {
      Mark.exposed
    } else if cover.earliest <= index {
      :perhaps
    } else {
      :covered
    }
  })
}

fn describe_cover(survey: Survey, cell: Int, side: Side, cover: Span) -> Text {
  if cover.latest == 0 { return "open air" }
  name = survey.grid().name(survey.grid().neighbor(cell, side) else return "the mountain")
  if cover.earliest > survey.outlines.second { return "{name} stands" }
  if cover.date() is some(date) { return "{name} falls in {date}" }
  if cover.latest == outlasts { return "{name} in {cover.earliest} or later" }
  if cover.earliest == 1 {
    "{name} falls by {cover.latest}"
  } else {
    "{name} in {cover.earliest} to {cover.latest}"
  }
}
