part of argument

// Whether none of the cells before `end` contradicts the record by itself.
spec fn Premises.fit_before(self, end: Int) -> Bool {
  every cell in 0..min(end, @falls.size) { not @contradict(@count_winters(cell, none)) }
}

spec fn Premises.hardness(self, cell: Int) -> Hardness {
  require 0 <= cell < @falls.size

  @pace.hardness(@survey, @labels, cell)
}

spec fn Premises.are_replayed(self) -> Bool {
  is_replayed(@survey, @labels, @pace, @falls, @survey.outlines.second + 1)
}

// If no block is harder in one replay than in another, then none falls later.
proof fn softer_falls_sooner(softer: Premises, harder: Premises) {
  require softer.survey == harder.survey and softer.are_replayed() and harder.are_replayed()
  require every cell in 0..softer.falls.size { softer.hardness(cell) <= harder.hardness(cell) }
  claim every cell, fall in softer.falls { softer.survey.seen(fall) <= harder.falls[cell] }

  prove every winter in 0..softer.survey.outlines.second + 2 {
    every cell, fall in softer.falls { min(fall, winter) <= harder.falls[cell] }
  }
}

// With every vein labeled, both paces give the same replay. If no block clashes, the record never
// had to correct that replay, so it's the labels' own history.
proof fn full_labels_explain(
  survey: Survey,
  labels: [Rock?],
  estimate: Estimate,
  history: History,
) {
  spec fastest = Premises.of(survey, labels, estimate, :fastest)
  spec slowest = Premises.of(survey, labels, estimate, :slowest)

  require history.is_lawful(survey.veins) and agrees(history, labels) and not labels.has(none)
  require estimate.follows_from(survey, labels)
  require fastest.fit_before(survey.record.size) and slowest.fit_before(survey.record.size)

  claim history.explains(survey)

  softer_falls_sooner(fastest, slowest)
  softer_falls_sooner(slowest, fastest)
  rocks_settle_falls(survey, history, estimate.latest)
}

pub proof fn more_reach_will_do(
  premises: Premises,
  cell: Int,
  cause: Step?,
  reach: Int,
  more: Int,
) {
  require 0 <= cell < premises.falls.size and reach <= more
  decreases max(reach, 0)
  claim if premises.break_within(cell, cause, reach) { premises.break_within(cell, cause, more) }

  if reach <= 1 { return }
  step = premises.count_winters(cell, cause)
  prove every next in 0..premises.falls.size {
    if premises.break_within(next, step, reach - 1) { premises.break_within(next, step, more - 1) }
  } by {
    more_reach_will_do(premises, next, step, reach - 1, more - 1)
  }
}
