// Puts the record into sentences.
import ./rules/survey { Survey }

// What the record says of a block, as a clause such as "C3 fell in winter 3".
pub fn recorded_fate(survey: Survey, cell: Int) -> Text {
  (name, span) = (survey.grid().name(cell), survey.record[cell])
  if span.date() is some(date) { return "{name} fell in winter {date}" }
  if span.earliest == 1 {
    return "{name} was gone from the outline of winter {span.latest}"
  }

  inside = "{name} stood in the outline of winter {span.earliest - 1}"
  if span.latest > survey.outlines.second {
    inside
  } else {
    "{inside}, and was gone by winter {span.latest}"
  }
}

// How to read the block's hardness off its chart.
pub fn hardness_limits(survey: Survey, cell: Int) -> Text {
  span = survey.record[cell]
  above = "more than its wear after winter {span.earliest - 1}"
  within = "no more than its wear after winter {span.latest}"
  if span.earliest == 1 { return within }
  if span.latest > survey.outlines.second { above } else { "{above}, and {within}" }
}
