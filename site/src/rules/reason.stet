// Answers "Why?" about a limit on a block's fall, by counting that block's winters in their turn.
import ./argument { is_limit }
import ./estimate { Estimate, Pace, is_narrowed }
import ./grid { Side }
import ./markings { Markings }
import ./survey { History, Survey, hardness_at }
import ./weather { Exposure, Hardness, Winter }

// At the fastest pace, the block still stood after this winter. At the slowest, it was gone by it.
pub data Limit { cell: Int, pace: Pace, winter: Winter }

pub spec fn Limit.allows(self, fall: Int) -> Bool {
  if @pace == :fastest { fall > @winter } else { fall <= @winter }
}

// Whether the estimate has this limit, and the record alone doesn't.
pub spec fn Limit.is_found_by(self, survey: Survey, estimate: Estimate) -> Bool {
  0 <= @cell < survey.record.size
    and estimate.falls(@pace).size == survey.record.size
    and @winter <= survey.outlines.second
    and if @pace == :fastest {
      survey.record[@cell].earliest <= @winter < estimate.earliest[@cell]
    } else {
      estimate.latest[@cell] == @winter < survey.record[@cell].latest
    }
}

// One block's winters, counted as far as its limit. In a step of an argument, `cause` is the block
// of the step before.
pub data Reason { limit: Limit, exposure: Exposure, hardness: Hardness, cause: Int? = none }

// Counts the winters behind a limit that the estimate has found.
pub fn Reason.of(survey: Survey, markings: Markings, estimate: Estimate, limit: Limit) -> Reason {
  require markings.labels.size == survey.veins.count() and 0 <= limit.cell < survey.record.size
  require estimate.falls(limit.pace).size == survey.record.size

  // A cover is only said to last for as long as the count needs it to. If each were said to last
  // for as long as it does, two neighbors could be the reason for one another.
  falls: List<Winter> = estimate.falls(limit.pace)
    .map(fall => if limit.pace == :fastest { min(fall, limit.winter) } else { fall })
  Reason {
    limit,
    exposure: Exposure.of(survey.grid(), falls, limit.cell),
    hardness: limit.pace.hardness(survey, markings, limit.cell),
  }
}

// The limit that the count takes from the block on this side, if it relies on more than the record
// and the step before have given.
pub fn Reason.question(self, survey: Survey, side: Side) -> Limit? {
  require 0 <= @limit.cell < survey.record.size
  claim (result is not none) == @outruns_record(survey, side)

  // It asks for just the limit that was counted, in the direction that's relied on.
  claim if result is some(asked) {
    survey.grid().neighbor(@limit.cell, side) == asked.cell
      and asked.pace == @limit.pace
      and every fall: Winter {
        asked.allows(fall) == is_limit(@limit.pace, @exposure.opens_after(side), fall)
      }
  }

  cell = try survey.grid().neighbor(@limit.cell, side)
  if @cause == cell { return none }
  (pace, fall, recorded) = (@limit.pace, @exposure.opens_after(side), survey.record[cell])
  if pace == :fastest and min(fall, @limit.winter) > recorded.earliest {
    Limit { cell, pace, winter: fall - 1 }
  } else if pace == :slowest and fall < min(@limit.winter, recorded.latest) {
    Limit { cell, pace, winter: fall }
  } else {
    none
  }
}

// Whether some winter is counted on this side in a way that the record leaves in doubt, and it
// isn't the step before that settles it.
spec fn Reason.outruns_record(self, survey: Survey, side: Side) -> Bool {
  require 0 <= @limit.cell < survey.record.size

  cover = survey.grid().neighbor(@limit.cell, side) else return false
  @cause != cover and any winter: Winter {
    is_counted = @exposure.is_open(side, winter)
    winter <= @limit.winter
      and if @limit.pace == :fastest {
        not is_counted and survey.record[cover].earliest < winter
      } else {
        is_counted and survey.record[cover].latest >= winter
      }
  }
}

// Each answer's wear forces its limit, and what it asks in turn has an answer of the same kind,
// about an earlier winter. So every chain ends.
pub proof fn answers_lead_back(survey: Survey, markings: Markings, limit: Limit) {
  require markings.labels.size == survey.veins.count()

  spec estimate = Estimate.of(survey, markings)

  require limit.is_found_by(survey, estimate)

  spec reason = Reason.of(survey, markings, estimate, limit)
  claim reason.limit == limit
  claim (reason.exposure.wear(limit.winter) >= reason.hardness) == (limit.pace == :slowest)
  claim every side: Side {
    if reason.question(survey, side) is some(next) {
      next.is_found_by(survey, estimate) and next.winter < limit.winter
    }
  }
}

// An answer needs only the record, the one label or cross that it names, and the limits that it
// offers a "Why?" for. The history's other rocks may be anything.
pub proof fn answer_rests_on_no_more(
  survey: Survey,
  markings: Markings,
  limit: Limit,
  history: History,
) {
  require markings.labels.size == survey.veins.count() and history.explains(survey)

  spec estimate = Estimate.of(survey, markings)

  require limit.is_found_by(survey, estimate)

  spec reason = Reason.of(survey, markings, estimate, limit)

  require if survey.veins.at(limit.cell) is some(vein) and markings.labels[vein] is some(rock) {
    history.rocks[vein] == rock
  }

  require if survey.veins.at(limit.cell) is some(vein) and is_narrowed(markings, limit.pace, vein) {
    markings.cross_on(vein) != history.rocks[vein]
  }

  require every side: Side {
    if reason.question(survey, side) is some(next) { next.allows(history.falls[next.cell]) }
  }

  claim limit.allows(history.falls[limit.cell])

  answers_lead_back(survey, markings, limit)
}

// With no wrong label or cross, as in a hint, an answer is about a real block and its limit is
// true.
pub proof fn answer_is_true(survey: Survey, markings: Markings, limit: Limit, history: History) {
  require history.explains(survey) and markings.are_true_of(history)

  spec estimate = Estimate.of(survey, markings)

  require limit.is_found_by(survey, estimate)

  spec reason = Reason.of(survey, markings, estimate, limit)
  claim survey.veins.at(limit.cell) is not none and limit.allows(history.falls[limit.cell])
  claim is_limit(limit.pace, reason.hardness, hardness_at(survey.veins, history.rocks, limit.cell))
  claim every side: Side {
    is_limit(
      limit.pace,
      reason.exposure.opens_after(side),
      Exposure.of(survey.grid(), history.falls, limit.cell).opens_after(side),
    )
  }
}
