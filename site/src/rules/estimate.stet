// Works out how early and how late each block can have fallen, when only some veins are labeled, or
// have a rock crossed out.
import ./markings { Markings, agrees }
import ./survey { History, Span, Survey }
import ./weather { Exposure, Hardness, Rock, Winter, outlasts }

// The face weathers fastest if every unlabeled vein is soft, and slowest if they're all hard.
pub table Pace | unlabeled: Rock {
  fastest      | :soft
  slowest      | :hard
}

// The softest rock that a cross leaves, or else the hardest.
pub fn Pace.rock_despite(self, cross: Rock?) -> Rock {
  claim cross != result
  claim every rock: Rock {
    cross == rock
      or if self == :fastest {
        result.hardness <= rock.hardness
      } else {
        result.hardness >= rock.hardness
      }
  }

  if cross == @unlabeled { :medium } else { @unlabeled }
}

pub fn Pace.hardness(self, survey: Survey, markings: Markings, cell: Int) -> Hardness {
  require markings.labels.size == survey.veins.count() and 0 <= cell < survey.record.size

  vein = survey.veins.at(cell) else return 0
  (markings.labels[vein] else @rock_despite(markings.cross_on(vein))).hardness
}

// Whether a count at this pace relies on the vein's cross.
pub spec fn is_narrowed(markings: Markings, pace: Pace, vein: Int) -> Bool {
  0 <= vein < markings.labels.size
    and markings.labels[vein] is none
    and markings.cross_on(vein) == pace.unlabeled
}

pub data Estimate { earliest: List<Winter>, latest: List<Winter> }

pub spec fn Estimate.covers(self, history: History) -> Bool {
  @earliest.size == history.falls.size == @latest.size
    and every cell in 0..@latest.size { @earliest[cell] <= history.falls[cell] <= @latest[cell] }
}

// Whether this is just the estimate that the labels and crosses give, and no looser.
pub spec fn Estimate.follows_from(self, survey: Survey, markings: Markings) -> Bool {
  every pace: Pace {
    is_replayed(survey, markings, pace, @falls(pace), survey.outlines.second + 1)
  }
}

pub fn Estimate.of(survey: Survey, markings: Markings) -> Estimate {
  require markings.labels.size == survey.veins.count()
  claim result.earliest.size == survey.record.size == result.latest.size
  claim result.follows_from(survey, markings)
  claim every fall in result.earliest { fall <= survey.outlines.second + 1 }
  claim every fall in result.latest { fall <= survey.outlines.second or fall == outlasts }
  claim every history: History {
    if history.explains(survey) and markings.are_true_of(history) { result.covers(history) }
  }

  // Nothing is known beyond the second outline, so what outlasts it may fall the very next winter.
  after_record = survey.outlines.second + 1
  Estimate {
    earliest: replay(survey, markings, :fastest).map(fall => min(fall, after_record)),
    latest: replay(survey, markings, :slowest),
  }
}

pub fn Estimate.falls(self, pace: Pace) -> [Winter] {
  if pace == :fastest { @earliest } else { @latest }
}

pub fn Estimate.span(self, cell: Int) -> Span {
  Span { earliest: @earliest[cell], latest: @latest[cell] }
}

// The winter in which a block falls by the labels, if they settle that and it's by the second
// outline. A wrong label can give a date that the record rules out, and spotting that is the game.
pub fn Estimate.penciled_date(self, survey: Survey, labels: [Rock?], cell: Int) -> Winter? {
  require labels.size == survey.veins.count() and 0 <= cell < survey.record.size
  require @earliest.size == survey.record.size == @latest.size
  claim every history: History {
    if history.explains(survey) and agrees(history, labels) and @covers(history) {
      result is none or result == history.falls[cell]
    }
  }

  spec fastest = Exposure.of(survey.grid(), @earliest, cell)
  spec slowest = Exposure.of(survey.grid(), @latest, cell)

  // Right or wrong, a label only pencils in a winter that its rock could have fallen in.
  claim if result is some(date) {
    survey.veins.at(cell) is some(vein)
      and labels[vein] is some(rock)
      and fastest.wear(date) >= rock.hardness
      and slowest.wear(date - 1) < rock.hardness
  }

  // And it does pencil one in, if the block falls then however fast its neighbors go.
  claim if survey.veins.at(cell) is some(vein) and labels[vein] is some(rock) {
    every date in 0..survey.outlines.second + 1 {
      if fastest.fells(rock.hardness, date) and slowest.fells(rock.hardness, date) {
        result == date
      }
    }
  }

  rock = try labels[try survey.veins.at(cell)]
  soonest = Exposure.of(survey.grid(), @earliest, cell).due(rock.hardness)
  latest = Exposure.of(survey.grid(), @latest, cell).due(rock.hardness)
  if soonest > survey.outlines.second { return none }
  if soonest == latest { return soonest }

  // The record may pick out one of the winters that the label leaves open.
  settled = try @span(cell).date()
  if soonest <= settled <= latest { settled } else { none }
}

// Weathers the face up to the second outline, but holds each block to what the record says of it.
fn replay(survey: Survey, markings: Markings, pace: Pace) -> List<Winter> {
  require markings.labels.size == survey.veins.count()
  claim result.size == survey.record.size
  claim every fall in result { fall <= survey.outlines.second or fall == outlasts }
  claim is_replayed(survey, markings, pace, result, survey.outlines.second + 1)
  claim every history: History {
    if history.explains(survey) and markings.are_true_of(history) {
      is_bound(result, pace, survey.outlines.second + 1, history)
    }
  }

  var falls: List<Winter> = List.filled(survey.record.size, outlasts)
  for winter in 0..survey.outlines.second + 1 {
    invariant falls.size == survey.record.size
    invariant every fall in falls { fall < winter or fall == outlasts }
    invariant is_replayed(survey, markings, pace, falls, winter)
    invariant every history: History {
      if history.explains(survey) and markings.are_true_of(history) {
        is_bound(falls, pace, winter, history)
      }
    }

    falls = List.filled_by(falls.size, cell => {
      if falls[cell] > winter and is_gone(survey, markings, pace, falls, cell, winter) {
        winter
      } else {
        falls[cell]
      }
    })
  }

  falls
}

fn is_gone(
  survey: Survey,
  markings: Markings,
  pace: Pace,
  falls: [Winter],
  cell: Int,
  winter: Winter,
) -> Bool {
  require markings.labels.size == survey.veins.count() and falls.size == survey.record.size
  require 0 <= cell < falls.size

  recorded = survey.record[cell]
  if winter < recorded.earliest { return false }
  winter >= recorded.latest
    or Exposure.of(survey.grid(), falls, cell).wear(winter) >= pace.hardness(survey, markings, cell)
}

// Whether each block falls in the first winter that it's gone, in all the winters before `end`.
pub spec fn is_replayed(
  survey: Survey,
  markings: Markings,
  pace: Pace,
  falls: [Winter],
  end: Int,
) -> Bool {
  markings.labels.size == survey.veins.count()
    and falls.size == survey.record.size
    and every cell, fall in falls {
      last_standing = min(fall, end) - 1
      (fall >= end or is_gone(survey, markings, pace, falls, cell, fall))
        and (last_standing < 0 or not is_gone(survey, markings, pace, falls, cell, last_standing))
    }
}

// Whether a replay that has come as far as `winter` is on the right side of the history.
spec fn is_bound(falls: [Winter], pace: Pace, winter: Int, history: History) -> Bool {
  falls.size == history.falls.size and every cell in 0..falls.size {
    match pace {
      :fastest => min(falls[cell], winter) <= history.falls[cell]
      :slowest => falls[cell] >= history.falls[cell]
    }
  }
}
