// Arguments from winters of exposure, which show that some labels can't be squared with the record.
//
// An argument gives the labels every benefit of the doubt. At the slowest pace, it finds a block
// that still falls too soon, and at the fastest, one that still falls too late.
import ./estimate { Estimate, Pace, agrees }
import ./survey { History, Survey, hardness_at }
import ./weather { Exposure, Hardness, Rock, Winter }

// One block's winters, counted out.
pub data Step { cell: Int, exposure: Exposure, hardness: Hardness, fall: Winter }
  where exposure.fells(hardness, fall)

// Each step's fall changes the exposure of the next, and the last one contradicts the record.
pub data Argument { pace: Pace, steps: List<Step> }

// Looks for an argument of at most `reach` steps that begins at `cell`.
pub fn pursue(
  survey: Survey,
  labels: [Rock?],
  pace: Pace,
  falls: [Winter],
  cell: Int,
  reach: Int,
) -> List<Step>? {
  require labels.size == survey.veins.count() and falls.size == survey.record.size
  require 0 <= cell < falls.size
  claim if result is some(steps) {
    steps.last() is some(last) and 0 <= last.cell < falls.size and contradicts(survey, pace, last)
  }

  claim every history: History {
    if result is not none and history.explains(survey) {
      not is_paced_by(history, survey, labels, pace, falls)
    }
  }

  step = count_winters(survey, labels, pace, falls, cell)
  if contradicts(survey, pace, step) { return [step] }

  is_news = if pace == :slowest { step.fall < falls[cell] } else { step.fall > falls[cell] }
  if reach <= 1 or not is_news { return none }

  var narrowed: List<Winter> = copy falls
  narrowed[cell] = step.fall
  for neighbor in survey.grid().neighbors(cell) {
    if pursue(survey, labels, pace, narrowed, neighbor, reach - 1) is some(rest) {
      return [step] + rest
    }
  }

  none
}

// Whether the history is no faster than the fastest pace, or no slower than the slowest.
pub spec fn is_paced_by(
  history: History,
  survey: Survey,
  labels: [Rock?],
  pace: Pace,
  falls: [Winter],
) -> Bool {
  history.is_lawful(survey.veins)
    and labels.size == history.rocks.size
    and falls.size == history.falls.size
    and every cell in 0..falls.size {
      is_limit(pace, falls[cell], history.falls[cell])
        and is_limit(
          pace,
          pace.hardness(survey, labels, cell),
          hardness_at(survey.veins, history.rocks, cell),
        )
    }
}

pub spec fn is_limit(pace: Pace, limit: Int, actual: Int) -> Bool {
  if pace == :fastest { limit <= actual } else { limit >= actual }
}

fn count_winters(survey: Survey, labels: [Rock?], pace: Pace, falls: [Winter], cell: Int) -> Step {
  require labels.size == survey.veins.count() and falls.size == survey.record.size
  require 0 <= cell < falls.size
  claim result.cell == cell
  claim every history: History {
    if is_paced_by(history, survey, labels, pace, falls) {
      is_limit(pace, result.fall, history.falls[cell])
    }
  }

  exposure = Exposure.of(survey.grid(), falls, cell)
  hardness = pace.hardness(survey, labels, cell)
  Step { cell, exposure, hardness, fall: exposure.due(hardness) }
}

fn contradicts(survey: Survey, pace: Pace, step: Step) -> Bool {
  recorded = survey.record[step.cell]
  if pace == :slowest { step.fall < recorded.earliest } else { step.fall > recorded.latest }
}

// Finds the first place where the labels part ways with the record. It never sees the answer.
pub fn find_clash(survey: Survey, labels: [Rock?]) -> Argument? {
  require labels.size == survey.veins.count()
  claim every history: History {
    if result is not none and history.explains(survey) { not agrees(history, labels) }
  }

  estimate = Estimate.of(survey, labels)
  var clashes = List<Argument>()
  for pace in Pace.all {
    for cell in 0..survey.record.size {
      steps = pursue(survey, labels, pace, estimate.falls(pace), cell, 1) else continue
      clashes.push(Argument { pace, steps })
    }
  }

  clashes.min_by(clash => min(clash.steps[0].fall, survey.record[clash.steps[0].cell].latest))
}
