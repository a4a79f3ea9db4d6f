// Deduces a vein's rock from the record and the veins that are already known.
import ./argument { Argument, Step, pursue }
import ./estimate { Estimate, Labels, Pace, agrees }
import ./survey { History, Survey }
import ./weather { Rock }

// At the slowest pace, the argument rules out this rock and any that's softer. At the fastest, it
// rules out this rock and any that's harder.
pub data Refutation { rock: Rock, argument: Argument }

pub data Deduction { vein: Int, rock: Rock, refutations: List<Refutation> }

pub fn Deduction.steps(self) -> List<Step> { @refutations.flat_map(it => it.argument.steps) }

// Short arguments are the easiest to follow, then those about dated blocks, and then early ones.
pub fn Deduction.difficulty(self, survey: Survey) -> (Int, Int, Int) {
  steps = @steps()
  undated = steps.count(step => survey.date(step.cell) is none)
  (steps.size - @refutations.size, undated, steps.sum(step => Int(step.fall)))
}

// What's known so far. An argument may have as many as `reach` steps.
pub type Inquiry { survey: Survey, known: Labels, estimate: Estimate, reach: Int }
  claim @known.size == @survey.veins.count()
  claim @estimate.earliest.size == @survey.record.size == @estimate.latest.size
  claim every history: History {
    if history.explains(@survey) and agrees(history, @known) { @estimate.covers(history) }
  }

pub fn Inquiry.new(take survey: Survey, take known: Labels, reach: Int) -> Inquiry {
  require known.size == survey.veins.count()
  claim result.survey == survey and result.known == known

  Inquiry { estimate: Estimate.of(survey, known), survey, known, reach }
}

// A rock is forced once the next softer and the next harder have both been ruled out.
pub fn Inquiry.deduce(self, vein: Int) -> Deduction? {
  require 0 <= vein < @known.size
  claim if result is some(deduction) {
    deduction.vein == vein and is_forced(@survey, @known, vein, deduction.rock)
  }

  not_soft = @refute(vein, :soft, :slowest)
    else return Deduction { vein, rock: :soft, refutations: [try @refute(vein, :medium, :fastest)] }

  if @refute(vein, :medium, :slowest) is some(not_medium) {
    return Deduction { vein, rock: :hard, refutations: [not_medium] }
  }

  Deduction { vein, rock: :medium, refutations: [not_soft, try @refute(vein, :hard, :fastest)] }
}

// Whether the vein has this rock in every history that fits the record and what's known.
pub spec fn is_forced(survey: Survey, known: [Rock?], vein: Int, rock: Rock) -> Bool {
  0 <= vein < known.size and every history: History {
    if history.explains(survey) and agrees(history, known) { history.rocks[vein] == rock }
  }
}

// Finds the shortest argument against a rock, from a dated block if it can, or else an early one.
fn Inquiry.refute(self, vein: Int, rock: Rock, pace: Pace) -> Refutation? {
  require 0 <= vein < @known.size
  claim every history: History {
    if result is not none and history.explains(@survey) and agrees(history, @known) {
      not argument.is_limit(pace, rock.hardness, history.rocks[vein].hardness)
    }
  }

  var supposed = @known
  supposed[vein] = rock
  blocks = @survey.veins.blocks(vein)
    .sorted_by(cell => (@survey.date(cell) is none, @estimate.earliest[cell]))
  for reach in 1..=@reach {
    for cell in blocks {
      steps = pursue(@survey, supposed, pace, @estimate.falls(pace), cell, reach) else continue
      return Refutation { rock, argument: Argument { pace, steps } }
    }
  }

  none
}

// Labels all the veins that deductions can reach, round after round.
pub fn solve(survey: Survey, givens: [Rock?], reach: Int) -> Labels {
  require givens.size == survey.veins.count()
  claim result.size == givens.size
  claim every history: History {
    if history.explains(survey) and agrees(history, givens) { agrees(history, result) }
  }

  var known: Labels = copy givens
  loop {
    inquiry = Inquiry(copy survey, copy known, reach)
    for vein in 0..known.size {
      if known[vein] is none and inquiry.deduce(vein) is some(found) { known[vein] = found.rock }
    }

    if known == inquiry.known { return known }
  }
}
