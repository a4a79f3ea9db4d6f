// Puts the record and the arguments into sentences.
import ./chart { telling_winter }
import ./rules/argument { Step }
import ./rules/deduction { Refutation }
import ./rules/estimate { Pace }
import ./rules/survey { Survey }
import ./rules/weather { Rock }

// What the record says of a block, as a clause such as "C3 fell in winter 3".
pub fn recorded_fate(survey: Survey, cell: Int) -> Text {
  (name, span) = (survey.grid().name(cell), survey.record[cell])
  if span.date() is some(date) { return "{name} fell in winter {date}" }
  if span.earliest == 1 {
    return "{name} was gone from the outline of winter {span.latest}"
  }

  inside = "{name} stood in the outline of winter {span.earliest - 1}"
  if span.latest > survey.outlines.second {
    inside
  } else {
    "{inside}, and was gone by winter {span.latest}"
  }
}

// Just the part of the record that an argument at this pace runs into.
pub fn contradicted_fate(survey: Survey, pace: Pace, cell: Int) -> Text {
  (name, span) = (survey.grid().name(cell), survey.record[cell])
  if span.date() is not none { return recorded_fate(survey, cell) }
  if pace == :slowest {
    return "{name} stood in the outline of winter {span.earliest - 1}"
  }

  "{name} was gone from the outline of winter {span.latest}"
}

// How to read the block's hardness off its chart.
pub fn hardness_limits(survey: Survey, cell: Int) -> Text {
  span = survey.record[cell]
  above = "more than its wear after winter {span.earliest - 1}"
  within = "no more than its wear after winter {span.latest}"
  if span.earliest == 1 { return within }
  if span.latest > survey.outlines.second { above } else { "{above}, and {within}" }
}

pub fn supposition(refutation: Refutation) -> Text {
  if refutation.rock != :medium { return "Suppose it were {refutation.rock.name}" }
  if refutation.argument.pace == :slowest {
    "Suppose it were medium or soft"
  } else {
    "Suppose it were medium or hard"
  }
}

// Why a step may take its block to be of that rock.
pub type Ground = supposed | labeled | unknown

pub fn conclusion(survey: Survey, pace: Pace, step: Step, ground: Ground) -> Text {
  name = survey.grid().name(step.cell)
  rock = Rock.all.first_where(it => it.hardness == step.hardness) else panic("a step is about air")
  subject = match ground {
    :supposed => "Then {name}"
    :labeled => "Being {rock.name}, {name}"
    :unknown => "Even if it's {rock.name}, {name}"
  }

  winter = telling_winter(survey, pace, step)
  if pace == :slowest {
    "{subject} would be gone by winter {winter}, when its wear reaches {step.hardness}."
  } else {
    "{subject} would still stand after winter {winter}, with its wear short of {step.hardness}."
  }
}
