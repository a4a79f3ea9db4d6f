// Arguments from winters of exposure, which show that some labels and crosses can't be squared with
// the record.
//
// An argument gives them every benefit of the doubt. At the slowest pace, it finds a block
// that still falls too soon, and at the fastest, one that still falls too late.
import ./estimate { Estimate, Pace, is_replayed }
import ./grid { Side }
import ./markings { Markings, agrees }
import ./survey { History, Survey, hardness_at, rocks_settle_falls }
import ./weather { Exposure, Hardness, Rock, Winter }

part proofs/argument

// One block's winters, counted out.
pub data Step { cell: Int, exposure: Exposure, hardness: Hardness, fall: Winter }
  where exposure.fells(hardness, fall)

// Each step's fall changes the exposure of the next, and the last one contradicts the record.
pub data Argument { pace: Pace, steps: List<Step> }

// What an argument starts from: the labels and crosses that it tests, and a limit on each block's
// fall at this pace.
pub data Premises { survey: read Survey, markings: read Markings, pace: Pace, falls: [Winter] }
  where markings.labels.size == survey.veins.count() and falls.size == survey.record.size

pub fn Premises.of(survey: Survey, markings: Markings, estimate: Estimate, pace: Pace) -> Premises {
  require markings.labels.size == survey.veins.count()
    and estimate.falls(pace).size == survey.record.size

  Premises { survey, markings, pace, falls: estimate.falls(pace) }
}

// Whether these steps make a whole argument, with no gap for a reader to fill.
pub spec fn Premises.are_refuted_by(self, steps: [Step], cause: Step?) -> Bool {
  steps.size > 0
    and (every i, step in steps {
      @support(step, if i == 0 { cause } else { steps[i - 1] })
    })
    and (every i in 1..steps.size { @survey.grid().touch(steps[i - 1].cell, steps[i].cell) })
    and @contradict(steps[steps.size - 1])
}

// A step takes all that it says from the premises, apart from the fall of its cause next door.
pub spec fn Premises.support(self, step: Step, cause: Step?) -> Bool {
  grid = @survey.grid()
  0 <= step.cell < @falls.size
    and step.hardness == @pace.hardness(@survey, @markings, step.cell)
    and every side: Side {
      if cause is some(before) and grid.neighbor(step.cell, side) == before.cell {
        step.exposure.opens_after(side) == before.fall
      } else {
        step.exposure.opens_after(side) == Exposure.of(grid, @falls, step.cell).opens_after(side)
      }
    }
}

// Whether the history is no faster than the fastest pace, or no slower than the slowest.
pub spec fn Premises.allow(self, history: History) -> Bool {
  history.explains(@survey) and every cell in 0..@falls.size {
    is_limit(@pace, @falls[cell], history.falls[cell])
      and is_limit(
        @pace,
        @pace.hardness(@survey, @markings, cell),
        hardness_at(@survey.veins, history.rocks, cell),
      )
  }
}

pub spec fn is_limit(pace: Pace, limit: Int, actual: Int) -> Bool {
  if pace == :fastest { limit <= actual } else { limit >= actual }
}

// The steps alone rule the premises out, however they were found.
pub proof fn steps_suffice(premises: Premises, steps: [Step], history: History) {
  require premises.are_refuted_by(steps, none)

  claim not premises.allow(history)

  if premises.allow(history) {
    prove every i in 0..steps.size {
      is_limit(premises.pace, steps[i].fall, history.falls[steps[i].cell])
    } by {
      step_is_sound(premises, history, steps[i], if i == 0 { none } else { steps[i - 1] })
    }
  }
}

// Looks for an argument of at most `reach` steps that begins at `cell`, and follows on from
// `cause`.
pub fn Premises.pursue(self, cell: Int, cause: Step?, reach: Int) -> List<Step>? {
  require 0 <= cell < @falls.size
  claim if result is some(steps) {
    @are_refuted_by(steps, cause) and steps[0].cell == cell and steps.size <= max(1, reach)
  }

  claim (result is not none) == @break_within(cell, cause, reach)

  step = @count_winters(cell, cause)
  if @contradict(step) { return [step] }
  if reach <= 1 or not @are_narrowed_by(step) { return none }

  for side in Side.all {
    neighbor = @survey.grid().neighbor(cell, side) else continue
    if @pursue(neighbor, step, reach - 1) is some(rest) { return [step] + rest }
  }

  none
}

// Whether there's such an argument to find.
pub spec fn Premises.break_within(self, cell: Int, cause: Step?, reach: Int) -> Bool {
  require 0 <= cell < @falls.size
  decreases max(reach, 0)

  step = @count_winters(cell, cause)
  @contradict(step)
    or (reach > 1 and @are_narrowed_by(step) and any side: Side {
      @survey.grid().neighbor(cell, side) is some(next) and @break_within(next, step, reach - 1)
    })
}

pub spec fn Premises.break_in(self, vein: Int, reach: Int) -> Bool {
  any cell in 0..@falls.size {
    @survey.veins.at(cell) == vein and @break_within(cell, none, reach)
  }
}

fn Premises.count_winters(self, cell: Int, cause: Step?) -> Step {
  require 0 <= cell < @falls.size
  claim result.cell == cell and @support(result, cause)

  grid = @survey.grid()
  var exposure = Exposure.of(grid, @falls, cell)
  if cause is some(before) {
    if grid.neighbor(cell, :top) == before.cell { exposure.top = before.fall }
    if grid.neighbor(cell, :left) == before.cell { exposure.left = before.fall }
    if grid.neighbor(cell, :right) == before.cell { exposure.right = before.fall }
    if grid.neighbor(cell, :bottom) == before.cell { exposure.bottom = before.fall }
  }

  hardness = @pace.hardness(@survey, @markings, cell)
  Step { cell, exposure, hardness, fall: exposure.due(hardness) }
}

fn Premises.contradict(self, step: Step) -> Bool {
  require 0 <= step.cell < @falls.size

  recorded = @survey.record[step.cell]
  if @pace == :slowest { step.fall < recorded.earliest } else { step.fall > recorded.latest }
}

fn Premises.are_narrowed_by(self, step: Step) -> Bool {
  require 0 <= step.cell < @falls.size

  if @pace == :slowest { step.fall < @falls[step.cell] } else { step.fall > @falls[step.cell] }
}

// Finds the first place where the labels and crosses part ways with the record. It never sees the
// answer.
pub fn find_clash(survey: Survey, markings: Markings) -> Argument? {
  require markings.labels.size == survey.veins.count()
  claim every history: History {
    if result is not none and history.explains(survey) { not markings.are_true_of(history) }
  }

  claim if result is some(clash) {
    Premises.of(survey, markings, Estimate.of(survey, markings), clash.pace)
      .are_refuted_by(clash.steps, none)
  }

  // Once every vein has a label, there's a clash unless the labels explain the whole record.
  claim every history: History {
    if result is none and is_history_of(survey, markings.labels, history) {
      history.explains(survey)
    }
  }

  estimate = Estimate.of(survey, markings)
  too_late = Premises.of(survey, markings, estimate, :fastest).clashes()
  too_soon = Premises.of(survey, markings, estimate, :slowest).clashes()
  clash = (too_late + too_soon).min_by(
    it => min(it.steps[0].fall, survey.record[it.steps[0].cell].latest)
  ) else {
    prove every history: History {
      if is_history_of(survey, markings.labels, history) { history.explains(survey) }
    } by {
      full_labels_explain(survey, markings, estimate, history)
    }

    return none
  }

  spec premises = Premises.of(survey, markings, estimate, clash.pace)
  prove every history: History {
    not (history.explains(survey) and markings.are_true_of(history))
  } by {
    steps_suffice(premises, clash.steps, history)
  }

  clash
}

// Whether every vein has a label, and this is how a face of those rocks weathers.
spec fn is_history_of(survey: Survey, labels: [Rock?], history: History) -> Bool {
  not labels.has(none) and agrees(history, labels) and history.is_lawful(survey.veins)
}

// An argument for each block that contradicts the record by itself.
fn Premises.clashes(self) -> List<Argument> {
  claim every clash in result { clash.pace == @pace and @are_refuted_by(clash.steps, none) }
  claim if result.is_empty() { @fit_before(@falls.size) }

  var clashes = List<Argument>()
  for cell in 0..@falls.size {
    steps = @pursue(cell, none, 1) else continue
    clashes.push(Argument { pace: @pace, steps })
  }

  clashes
}
