// Works out how early and how late each block can have fallen, when only some veins are labeled, or
// have a rock crossed out.
import ./survey { History, Span, Survey, hardness_at }
import ./weather { Exposure, Hardness, Rock, Winter, outlasts }

// The rock that each vein is taken to be, if any.
pub type Labels = List<Rock?>

pub spec fn agrees(history: History, labels: [Rock?]) -> Bool {
  history.rocks.size == labels.size
    and every vein in 0..labels.size { labels[vein] is none or labels[vein] == history.rocks[vein] }
}

// The rock that each vein is taken not to be, if any. The veins past the list's end have no cross.
pub type Crosses = List<Rock?>

pub fn cross_on(crosses: [Rock?], vein: Int) -> Rock? { crosses.get(vein) else none }

// Whether none of the history's rocks is crossed out.
pub spec fn avoids(history: History, crosses: [Rock?]) -> Bool {
  every vein, rock in history.rocks { cross_on(crosses, vein) != rock }
}

// The face weathers fastest if every unlabeled vein is soft, and slowest if they're all hard.
pub table Pace | unlabeled: Rock {
  fastest      | :soft
  slowest      | :hard
}

// The softest rock that a cross leaves, or else the hardest.
pub fn Pace.rock_despite(self, cross: Rock?) -> Rock {
  claim cross != result
  claim every rock: Rock {
    cross == rock
      or if self == :fastest {
        result.hardness <= rock.hardness
      } else {
        result.hardness >= rock.hardness
      }
  }

  if cross == @unlabeled { :medium } else { @unlabeled }
}

pub fn Pace.hardness(
  self,
  survey: Survey,
  labels: [Rock?],
  crosses: [Rock?],
  cell: Int,
) -> Hardness {
  require labels.size == survey.veins.count() and 0 <= cell < survey.record.size

  vein = survey.veins.at(cell) else return 0
  (labels[vein] else @rock_despite(cross_on(crosses, vein))).hardness
}

// Whether a count at this pace relies on the vein's cross.
pub spec fn is_narrowed(labels: [Rock?], crosses: [Rock?], pace: Pace, vein: Int) -> Bool {
  0 <= vein < labels.size and labels[vein] is none and cross_on(crosses, vein) == pace.unlabeled
}

pub data Estimate { earliest: List<Winter>, latest: List<Winter> }

pub spec fn Estimate.covers(self, history: History) -> Bool {
  @earliest.size == history.falls.size == @latest.size
    and every cell in 0..@latest.size { @earliest[cell] <= history.falls[cell] <= @latest[cell] }
}

// Whether this is just the estimate that the labels and crosses give, and no looser.
pub spec fn Estimate.follows_from(self, survey: Survey, labels: [Rock?], crosses: [Rock?]) -> Bool {
  every pace: Pace {
    is_replayed(survey, labels, crosses, pace, @falls(pace), survey.outlines.second + 1)
  }
}

pub fn Estimate.of(survey: Survey, labels: [Rock?], crosses: [Rock?] = []) -> Estimate {
  require labels.size == survey.veins.count()
  claim result.earliest.size == survey.record.size == result.latest.size
  claim result.follows_from(survey, labels, crosses)
  claim every fall in result.earliest { fall <= survey.outlines.second + 1 }
  claim every fall in result.latest { fall <= survey.outlines.second or fall == outlasts }
  claim every history: History {
    if history.explains(survey) and agrees(history, labels) and avoids(history, crosses) {
      result.covers(history)
    }
  }

  // Nothing is known beyond the second outline, so what outlasts it may fall the very next winter.
  after_record = survey.outlines.second + 1
  Estimate {
    earliest: replay(survey, labels, crosses, :fastest).map(fall => min(fall, after_record)),
    latest: replay(survey, labels, crosses, :slowest),
  }
}

pub fn Estimate.falls(self, pace: Pace) -> [Winter] {
  if pace == :fastest { @earliest } else { @latest }
}

pub fn Estimate.span(self, cell: Int) -> Span {
  Span { earliest: @earliest[cell], latest: @latest[cell] }
}

// The winter in which a block falls by the labels, if they settle that and it's by the second
// outline. A wrong label can give a date that the record rules out, and spotting that is the game.
pub fn Estimate.penciled_date(self, survey: Survey, labels: [Rock?], cell: Int) -> Winter? {
  require labels.size == survey.veins.count() and 0 <= cell < survey.record.size
  require @earliest.size == survey.record.size == @latest.size
  claim every history: History {
    if history.explains(survey) and agrees(history, labels) and @covers(history) {
      result is none or result == history.falls[cell]
    }
  }

  spec fastest = Exposure.of(survey.grid(), @earliest, cell)
  spec slowest = Exposure.of(survey.grid(), @latest, cell)

  // Right or wrong, a label only pencils in a winter that its rock could have fallen in.
  claim if result is some(date) {
    survey.veins.at(cell) is some(vein)
      and labels[vein] is some(rock)
      and fastest.wear(date) >= rock.hardness
      and slowest.wear(date - 1) < rock.hardness
  }

  // And it does pencil one in, if the block falls then however fast its neighbors go.
  claim if survey.veins.at(cell) is some(vein) and labels[vein] is some(rock) {
    every date in 0..survey.outlines.second + 1 {
      if fastest.fells(rock.hardness, date) and slowest.fells(rock.hardness, date) {
        result == date
      }
    }
  }

  rock = try labels[try survey.veins.at(cell)]
  soonest = Exposure.of(survey.grid(), @earliest, cell).due(rock.hardness)
  latest = Exposure.of(survey.grid(), @latest, cell).due(rock.hardness)
  if soonest > survey.outlines.second { return none }
  if soonest == latest { return soonest }

  // The record may pick out one of the winters that the label leaves open.
  settled = try @span(cell).date()
  if soonest <= settled <= latest { settled } else { none }
}

// Weathers the face up to the second outline, but holds each block to what the record says of it.
fn replay(survey: Survey, labels: [Rock?], crosses: [Rock?], pace: Pace) -> List<Winter> {
  require labels.size == survey.veins.count()
  claim result.size == survey.record.size
  claim every fall in result { fall <= survey.outlines.second or fall == outlasts }
  claim is_replayed(survey, labels, crosses, pace, result, survey.outlines.second + 1)
  claim every history: History {
    if history.explains(survey) and agrees(history, labels) and avoids(history, crosses) {
      is_bound(result, pace, survey.outlines.second + 1, history)
    }
  }

  var falls: List<Winter> = List.filled(survey.record.size, outlasts)
  for winter in 0..survey.outlines.second + 1 {
    invariant falls.size == survey.record.size
    invariant every fall in falls { fall < winter or fall == outlasts }
    invariant is_replayed(survey, labels, crosses, pace, falls, winter)
    invariant every history: History {
      if history.explains(survey) and agrees(history, labels) and avoids(history, crosses) {
        is_bound(falls, pace, winter, history)
      }
    }

    falls = List.filled_by(falls.size, cell => {
      if falls[cell] > winter and is_gone(survey, labels, crosses, pace, falls, cell, winter) {
        winter
      } else {
        falls[cell]
      }
    })
  }

  falls
}

fn is_gone(
  survey: Survey,
  labels: [Rock?],
  crosses: [Rock?],
  pace: Pace,
  falls: [Winter],
  cell: Int,
  winter: Winter,
) -> Bool {
  require labels.size == survey.veins.count() and falls.size == survey.record.size
  require 0 <= cell < falls.size

  recorded = survey.record[cell]
  if winter < recorded.earliest { return false }
  winter >= recorded.latest
    or Exposure.of(survey.grid(), falls, cell).wear(winter)
      >= pace.hardness(survey, labels, crosses, cell)
}

// Whether each block falls in the first winter that it's gone, in all the winters before `end`.
pub spec fn is_replayed(
  survey: Survey,
  labels: [Rock?],
  crosses: [Rock?],
  pace: Pace,
  falls: [Winter],
  end: Int,
) -> Bool {
  labels.size == survey.veins.count()
    and falls.size == survey.record.size
    and every cell, fall in falls {
      last_standing = min(fall, end) - 1
      (fall >= end or is_gone(survey, labels, crosses, pace, falls, cell, fall))
        and (last_standing < 0
          or not is_gone(survey, labels, crosses, pace, falls, cell, last_standing))
    }
}

// Whether a replay that has come as far as `winter` is on the right side of the history.
spec fn is_bound(falls: [Winter], pace: Pace, winter: Int, history: History) -> Bool {
  falls.size == history.falls.size and every cell in 0..falls.size {
    match pace {
      :fastest => min(falls[cell], winter) <= history.falls[cell]
      :slowest => falls[cell] >= history.falls[cell]
    }
  }
}
