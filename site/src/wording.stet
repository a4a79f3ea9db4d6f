// Puts the record and the arguments into sentences.
import ./chart { telling_winter }
import ./rules/argument { Step }
import ./rules/deduction { Refutation }
import ./rules/estimate { Pace, is_narrowed }
import ./rules/reason { Reason }
import ./rules/survey { Survey }
import ./rules/weather { Hardness, Rock, outlasts }
import ./rules/markings { Markings }

// What the record says of a block, as a clause such as "C3 fell in winter 3".
pub fn recorded_fate(survey: Survey, cell: Int) -> Text {
  (name, span) = (survey.grid().name(cell), survey.record[cell])
  if span.date() is some(date) { return "{name} fell in winter {date}" }
  if span.earliest == 1 {
    return "{name} was gone from the outline of winter {span.latest}"
  }

  inside = "{name} stood in the outline of winter {span.earliest - 1}"
  if span.latest > survey.outlines.second {
    inside
  } else {
    "{inside}, and was gone by winter {span.latest}"
  }
}

// Just the part of the record that an argument at this pace runs into.
pub fn contradicted_fate(survey: Survey, pace: Pace, cell: Int) -> Text {
  require 0 <= cell < survey.record.size
  claim every fall in 1..=outlasts {
    is_ruled_out = if pace == :slowest {
      fall < survey.record[cell].earliest
    } else {
      fall > survey.record[cell].latest
    }

    if is_ruled_out { quotes_against(result, survey, cell, fall) }
  }

  (name, span) = (survey.grid().name(cell), survey.record[cell])
  if span.date() is not none { return recorded_fate(survey, cell) }
  if pace == :slowest {
    return "{name} stood in the outline of winter {span.earliest - 1}"
  }

  "{name} was gone from the outline of winter {span.latest}"
}

// Whether the clause is a true quote of a date or an outline, and one that this fall would belie.
spec fn quotes_against(clause: Str, survey: Survey, cell: Int, fall: Int) -> Bool {
  require 0 <= cell < survey.record.size

  (name, span) = (survey.grid().name(cell), survey.record[cell])
  if span.date() is some(date) {
    return clause == "{name} fell in winter {date}" and fall != date
  }

  any winter in [survey.outlines.first, survey.outlines.second] {
    (clause == "{name} stood in the outline of winter {winter}" and fall <= winter < span.earliest)
      or (clause == "{name} was gone from the outline of winter {winter}"
        and span.latest <= winter < fall)
  }
}

// How to read the block's hardness off its chart.
pub fn hardness_limits(survey: Survey, cell: Int) -> Text {
  span = survey.record[cell]
  above = "more than its wear after winter {span.earliest - 1}"
  within = "no more than its wear after winter {span.latest}"
  if span.earliest == 1 { return within }
  if span.latest > survey.outlines.second { above } else { "{above}, and {within}" }
}

pub fn assumption(refutation: Refutation) -> Text {
  if refutation.rock != :medium { return "Suppose it were {refutation.rock.name}" }
  if refutation.argument.pace == :slowest {
    "Suppose it were medium or soft"
  } else {
    "Suppose it were medium or hard"
  }
}

// `hinted` is the vein whose rock a hint's argument assumes. A check has none.
pub fn conclusion(
  survey: Survey,
  markings: Markings,
  hinted: Int?,
  pace: Pace,
  step: Step,
) -> Text {
  require markings.labels.size == survey.veins.count() and 0 <= step.cell < survey.record.size

  // A block's rock is stated as a fact just when it has a label, outside the hinted vein. Its
  // cross is named just when the count relies on that.
  claim if survey.veins.at(step.cell) is some(vein) {
    is_crossed = is_narrowed(markings, pace, vein)
    result.starts_with("Being ") == (hinted != vein and markings.labels[vein] is not none)
      and result.starts_with("Even if ")
        == (hinted != vein and markings.labels[vein] is none and not is_crossed)
      and result.starts_with("With {pace.unlabeled.name} crossed out, even if ")
        == (hinted != vein and is_crossed)
  }

  subject = introduce(survey, markings, hinted, pace, step.cell, step.hardness)
  winter = telling_winter(survey, pace, step)
  if pace == :slowest {
    "{subject} would be gone by winter {winter}, when its wear reaches {step.hardness}."
  } else {
    "{subject} would still stand after winter {winter}, with its wear short of {step.hardness}."
  }
}

// The answer to a "Why?". It assumes nothing, so it says what is, and not what would be.
pub fn explanation(survey: Survey, markings: Markings, reason: Reason) -> Text {
  require markings.labels.size == survey.veins.count()
    and 0 <= reason.limit.cell < survey.record.size
  claim if survey.veins.at(reason.limit.cell) is some(vein) {
    pace = reason.limit.pace
    is_crossed = is_narrowed(markings, pace, vein)
    result.starts_with("Being ") == (markings.labels[vein] is not none)
      and result.starts_with("Even if ") == (markings.labels[vein] is none and not is_crossed)
      and result.starts_with("With {pace.unlabeled.name} crossed out, even if ") == is_crossed
  }

  subject = introduce(survey, markings, none, reason.limit.pace, reason.limit.cell, reason.hardness)
  (winter, hardness) = (reason.limit.winter, reason.hardness)
  if reason.limit.pace == :slowest {
    "{subject} is gone by winter {winter}, as its wear reaches {hardness} by then."
  } else {
    "{subject} still stands after winter {winter}, with its wear short of {hardness}."
  }
}

// Names a block, and the rock that it's taken to be.
fn introduce(
  survey: Survey,
  markings: Markings,
  hinted: Int?,
  pace: Pace,
  cell: Int,
  hardness: Hardness,
) -> Text {
  name = survey.grid().name(cell)
  vein = survey.veins.at(cell) else panic("a step is about air")
  rock = Rock.all.first_where(it => it.hardness == hardness) else panic("a step is about air")
  if hinted == vein {
    "Then {name}"
  } else if markings.labels[vein] is not none {
    "Being {rock.name}, {name}"
  } else if markings.cross_on(vein) == pace.unlabeled {
    "With {pace.unlabeled.name} crossed out, even if it's {rock.name}, {name}"
  } else {
    "Even if it's {rock.name}, {name}"
  }
}
