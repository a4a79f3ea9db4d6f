// Answers "Why?" about a limit on a block's fall, by counting that block's winters in their turn.
import ./estimate { Estimate, Pace }
import ./grid { Side }
import ./survey { Survey }
import ./weather { Exposure, Hardness, Rock, Winter }

// At the fastest pace, the block still stood after this winter. At the slowest, it was gone by it.
pub data Limit { cell: Int, pace: Pace, winter: Winter }

// One block's winters, counted as far as its limit. In a step of an argument, `cause` is the block
// of the step before.
pub data Reason { limit: Limit, exposure: Exposure, hardness: Hardness, cause: Int? = none }

// Counts the winters behind a limit that the estimate has found.
pub fn Reason.of(survey: Survey, labels: [Rock?], estimate: Estimate, limit: Limit) -> Reason {
  require labels.size == survey.veins.count() and 0 <= limit.cell < survey.record.size
  require estimate.falls(limit.pace).size == survey.record.size

  // A cover is only said to last for as long as the count needs it to. If each were said to last
  // for as long as it does, two neighbors could be the reason for one another.
  falls: List<Winter> = estimate.falls(limit.pace)
    .map(fall => if limit.pace == :fastest { min(fall, limit.winter) } else { fall })
  Reason {
    limit,
    exposure: Exposure.of(survey.grid(), falls, limit.cell),
    hardness: limit.pace.hardness(survey, labels, limit.cell),
  }
}

// The limit that the count takes from the block on this side, if it relies on more than the record
// and the step before have given.
pub fn Reason.question(self, survey: Survey, side: Side) -> Limit? {
  require 0 <= @limit.cell < survey.record.size

  cell = try survey.grid().neighbor(@limit.cell, side)
  if @cause == cell { return none }
  (pace, fall, recorded) = (@limit.pace, @exposure.opens_after(side), survey.record[cell])
  match pace {
    :fastest if min(fall, @limit.winter) > recorded.earliest => Limit {
      cell,
      pace,
      winter: fall - 1,
    }
    :slowest if fall < min(@limit.winter, recorded.latest) => Limit { cell, pace, winter: fall }
    else => none
  }
}
