part of argument

// Whether none of the cells before `end` contradicts the record by itself.
spec fn Premises.fit_before(self, end: Int) -> Bool {
  every cell in 0..min(end, @falls.size) { not @contradict(@count_winters(cell, none)) }
}

spec fn Premises.hardness(self, cell: Int) -> Hardness {
  require 0 <= cell < @falls.size

  @pace.hardness(@survey, @markings, cell)
}

spec fn Premises.are_replayed(self) -> Bool {
  is_replayed(@survey, @markings, @pace, @falls, @survey.outlines.second + 1)
}

// If no block is harder in one replay than in another, then none falls later.
pub proof fn softer_falls_sooner(softer: Premises, harder: Premises) {
  require softer.survey == harder.survey and softer.are_replayed() and harder.are_replayed()
  require every cell in 0..softer.falls.size { softer.hardness(cell) <= harder.hardness(cell) }
  claim every cell, fall in softer.falls { softer.survey.seen(fall) <= harder.falls[cell] }

  prove every winter in 0..softer.survey.outlines.second + 2 {
    every cell, fall in softer.falls { min(fall, winter) <= harder.falls[cell] }
  }
}

// With every vein labeled, both paces give the same replay. If no block clashes, the record never
// had to correct that replay, so it's the labels' own history.
proof fn full_labels_explain(
  survey: Survey,
  markings: Markings,
  estimate: Estimate,
  history: History,
) {
  spec fastest = Premises.of(survey, markings, estimate, :fastest)
  spec slowest = Premises.of(survey, markings, estimate, :slowest)

  require history.is_lawful(survey.veins)
  require agrees(history, markings.labels) and not markings.labels.has(none)
  require estimate.follows_from(survey, markings)
  require fastest.fit_before(survey.record.size) and slowest.fit_before(survey.record.size)

  claim history.explains(survey)

  softer_falls_sooner(fastest, slowest)
  softer_falls_sooner(slowest, fastest)
  rocks_settle_falls(survey, history, estimate.latest)
}

pub proof fn more_reach_will_do(
  premises: Premises,
  cell: Int,
  cause: Step?,
  reach: Int,
  more: Int,
) {
  require 0 <= cell < premises.falls.size and reach <= more
  decreases max(reach, 0)
  claim if premises.break_within(cell, cause, reach) { premises.break_within(cell, cause, more) }

  if reach <= 1 { return }
  step = premises.count_winters(cell, cause)
  prove every next in 0..premises.falls.size {
    if premises.break_within(next, step, reach - 1) { premises.break_within(next, step, more - 1) }
  } by {
    more_reach_will_do(premises, next, step, reach - 1, more - 1)
  }
}

// A step gives a true limit on its block's fall, if its cause did.
proof fn step_is_sound(premises: Premises, history: History, step: Step, cause: Step?) {
  require premises.allow(history) and premises.support(step, cause)
  require if cause is some(before) {
    0 <= before.cell < history.falls.size
      and is_limit(premises.pace, before.fall, history.falls[before.cell])
  }

  claim is_limit(premises.pace, step.fall, history.falls[step.cell])
}

// The search finds no argument against premises that a history fits.
pub proof fn truth_is_unbroken(
  premises: Premises,
  history: History,
  cell: Int,
  cause: Step?,
  reach: Int,
) {
  require premises.allow(history) and 0 <= cell < premises.falls.size
  require if cause is some(before) {
    0 <= before.cell < history.falls.size
      and is_limit(premises.pace, before.fall, history.falls[before.cell])
  }

  decreases max(reach, 0)
  claim not premises.break_within(cell, cause, reach)

  step = premises.count_winters(cell, cause)
  step_is_sound(premises, history, step, cause)
  if reach <= 1 { return }
  prove every next in 0..premises.falls.size {
    not premises.break_within(next, step, reach - 1)
  } by {
    truth_is_unbroken(premises, history, next, step, reach - 1)
  }
}

// Whether one limit on a fall says at least as much as another, as far as the record goes.
spec fn Premises.is_as_tight(self, limit: Winter, other: Winter) -> Bool {
  is_limit(@pace, @survey.seen(other), @survey.seen(limit))
}

// Whether these premises give no block more benefit of the doubt than the `loose` ones do.
pub spec fn Premises.tighten(self, loose: Premises) -> Bool {
  identical(@survey, loose.survey) and @pace == loose.pace and every cell in 0..@falls.size {
    is_limit(@pace, loose.hardness(cell), @hardness(cell))
      and @is_as_tight(@falls[cell], loose.falls[cell])
  }
}

// Whether counting out a block's winters tells nothing new, unless the block is in this vein.
pub spec fn Premises.are_spent_outside(self, vein: Int) -> Bool {
  every cell in 0..@falls.size { @survey.veins.at(cell) == vein or @are_spent_at(cell) }
}

pub spec fn Premises.are_spent_at(self, cell: Int) -> Bool {
  require 0 <= cell < @falls.size

  step = @count_winters(cell, none)
  not @contradict(step) and @is_as_tight(@falls[cell], step.fall)
}

// A replay has already counted the winters of each block whose rock isn't being assumed.
pub proof fn replay_is_spent(known: Premises, assumed: Premises, history: History, cell: Int) {
  require known.are_replayed() and known.allow(history) and 0 <= cell < known.falls.size
  require identical(assumed.survey, known.survey)
    and assumed.pace == known.pace
    and assumed.falls == known.falls
  require assumed.hardness(cell) == known.hardness(cell)
  claim assumed.are_spent_at(cell)

  prove is_limit(known.pace, assumed.count_winters(cell, none).fall, history.falls[cell])
}

spec fn Premises.is_tighter_count(self, step: Step, loose: Step) -> Bool {
  is_limit(@pace, loose.hardness, step.hardness) and every side: Side {
    @is_as_tight(step.exposure.opens_after(side), loose.exposure.opens_after(side))
  }
}

proof fn tighter_count_tighter_fall(premises: Premises, step: Step, loose: Step) {
  require premises.is_tighter_count(step, loose)
  claim premises.is_as_tight(step.fall, loose.fall)
}

// An argument survives tighter premises, though it may lose its first few steps to them. What's
// left still begins in the vein, since no other block has anything new to say.
pub proof fn argument_survives(
  loose: Premises,
  tight: Premises,
  vein: Int,
  cell: Int,
  loose_cause: Step?,
  cause: Step?,
  reach: Int,
  full_reach: Int,
) {
  require tight.tighten(loose) and tight.are_spent_outside(vein)
  require 0 <= cell < loose.falls.size
    and reach <= full_reach
    and loose.break_within(cell, loose_cause, reach)
  require tight.is_tighter_count(
    tight.count_winters(cell, cause),
    loose.count_winters(cell, loose_cause),
  )
  decreases max(reach, 0)
  claim tight.break_in(vein, full_reach)
    or (cause is not none and tight.break_within(cell, cause, reach))

  loose_step = loose.count_winters(cell, loose_cause)
  step = tight.count_winters(cell, cause)
  tighter_count_tighter_fall(tight, step, loose_step)
  more_reach_will_do(tight, cell, cause, reach, full_reach)
  if loose.contradict(loose_step) {
    prove tight.contradict(step)
    return
  }

  // A step that the tight premises already know is dropped.
  next_cause = if tight.is_as_tight(tight.falls[cell], step.fall) { none } else { some(step) }
  prove every next in 0..loose.falls.size {
    if loose.break_within(next, loose_step, reach - 1) {
      tight.break_in(vein, full_reach)
        or (next_cause is not none and tight.break_within(next, step, reach - 1))
    }
  } by {
    argument_survives(loose, tight, vein, next, loose_step, next_cause, reach - 1, full_reach)
  }
}
