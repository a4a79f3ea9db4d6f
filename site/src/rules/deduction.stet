// Deduces a vein's rock from the record and the veins that are already known.
import ./argument { Argument, Premises, Step, is_limit, more_reach_will_do, steps_suffice }
import ./estimate { Estimate, Pace }
import ./markings { Labels, Markings, agrees }
import ./survey { History, Survey, rocks_settle_falls }
import ./weather { Exposure, Rock }

part proofs/deduction

// At the slowest pace, the argument rules out this rock and any that's softer. At the fastest, it
// rules out this rock and any that's harder.
pub data Refutation { rock: Rock, argument: Argument }

spec fn Refutation.rules_out(self, rock: Rock) -> Bool {
  is_limit(@argument.pace, @rock.hardness, rock.hardness)
}

pub data Deduction { vein: Int, rock: Rock, refutations: List<Refutation> }

pub fn Deduction.steps(self) -> List<Step> {
  claim every step in result {
    any refutation in @refutations { refutation.argument.steps.has(step) }
  }

  @refutations.flat_map(it => it.argument.steps)
}

// The block that a hint names, and chooses for its button to label.
pub fn Deduction.first_block(self) -> Int { @refutations[0].argument.steps[0].cell }

// Short arguments are the easiest to follow, then those about dated blocks, and then early ones.
pub fn Deduction.difficulty(self, survey: Survey) -> (Int, Int, Int) {
  steps = @steps()
  undated = steps.count(step => survey.date(step.cell) is none)
  (steps.size - @refutations.size, undated, steps.sum(step => Int(step.fall)))
}

// The most steps that an argument may have.
pub type Reach = Size where it >= 1

// What's known so far.
pub type Inquiry {
  pub readonly survey: Survey,
  pub readonly known: Labels,
  estimate: Estimate,
  pub readonly reach: Reach,
}
  claim @known.size == @survey.veins.count()
  claim @estimate.earliest.size == @survey.record.size == @estimate.latest.size
  claim @estimate.follows_from(@survey, Markings.without_crosses(@known))
  claim every history: History {
    if history.explains(@survey) and agrees(history, @known) { @estimate.covers(history) }
  }

pub fn Inquiry.new(take survey: Survey, take known: Labels, reach: Reach) -> Inquiry {
  require known.size == survey.veins.count()
  claim result.survey == survey and result.known == known and result.reach == reach

  Inquiry { estimate: Estimate.of(survey, Markings.without_crosses(known)), survey, known, reach }
}

pub spec fn Inquiry.is_about(self, history: History) -> Bool {
  history.explains(@survey) and agrees(history, @known)
}

// Whether this inquiry has the same record, and at least these labels and this reach.
pub spec fn Inquiry.builds_on(self, survey: Survey, labels: [Rock?], reach: Int) -> Bool {
  identical(@survey, survey)
    and @reach >= reach
    and @known.size == labels.size
    and every vein, label in labels { label is none or @known[vein] == label }
}

// Whether no argument settles any of the veins that are left.
pub spec fn Inquiry.is_exhausted(self) -> Bool {
  every vein, label in @known { label is not none or not @settles(vein) }
}

// Whether the deduction's own steps rule out every other rock.
pub spec fn Inquiry.bears_out(self, deduction: Deduction) -> Bool {
  (every refutation in deduction.refutations { @upholds(refutation, deduction.vein) })
    and every rock: Rock {
      rock == deduction.rock
        or any refutation in deduction.refutations { refutation.rules_out(rock) }
    }
}

// Whether the refutation is a whole argument, which begins in this vein.
spec fn Inquiry.upholds(self, refutation: Refutation, vein: Int) -> Bool {
  Argument { pace, steps } = refutation.argument
  0 <= vein < @known.size
    and @assuming(vein, refutation.rock, pace).are_refuted_by(steps, none)
    and @survey.veins.at(steps[0].cell) == vein
}

spec fn Inquiry.assuming(self, vein: Int, rock: Rock, pace: Pace) -> Premises {
  require 0 <= vein < @known.size

  Premises.of(
    @survey,
    Markings.without_crosses(@known.with_item_at(vein, some(rock))),
    @estimate,
    pace,
  )
}

// Rule 12: the steps that a hint shows force its answer, whatever else the search came across.
pub proof fn shown_steps_force(inquiry: Inquiry, deduction: Deduction) {
  require inquiry.bears_out(deduction)
  claim is_forced(inquiry.survey, inquiry.known, deduction.vein, deduction.rock)

  prove every refutation in deduction.refutations {
    every history: History {
      if history.explains(inquiry.survey) and agrees(history, inquiry.known) {
        not refutation.rules_out(history.rocks[deduction.vein])
      }
    }
  } by {
    premises = inquiry.assuming(deduction.vein, refutation.rock, refutation.argument.pace)
    steps_suffice(premises, refutation.argument.steps, history)
  }
}

// A rock is forced once the next softer and the next harder have both been ruled out.
pub fn Inquiry.deduce(self, vein: Int) -> Deduction? {
  require 0 <= vein < @known.size
  claim if result is some(deduction) { deduction.vein == vein and @bears_out(deduction) }
  claim if result is some(deduction) { is_forced(@survey, @known, vein, deduction.rock) } by {
    if result is some(found) { shown_steps_force(self, found) }
  }

  claim (result is not none) == @settles(vein)

  not_soft = @refute(vein, :soft, :slowest)
    else return Deduction { vein, rock: :soft, refutations: [try @refute(vein, :medium, :fastest)] }

  if @refute(vein, :medium, :slowest) is some(not_medium) {
    return Deduction { vein, rock: :hard, refutations: [not_medium] }
  }

  Deduction { vein, rock: :medium, refutations: [not_soft, try @refute(vein, :hard, :fastest)] }
}

// Whether there are arguments that leave the vein only one rock.
pub spec fn Inquiry.settles(self, vein: Int) -> Bool {
  if not @can_refute(vein, :soft, :slowest) { return @can_refute(vein, :medium, :fastest) }
  @can_refute(vein, :medium, :slowest) or @can_refute(vein, :hard, :fastest)
}

spec fn Inquiry.can_refute(self, vein: Int, rock: Rock, pace: Pace) -> Bool {
  0 <= vein < @known.size and @assuming(vein, rock, pace).break_in(vein, @reach)
}

// Whether the vein has this rock in every history that fits the record and what's known.
pub spec fn is_forced(survey: Survey, known: [Rock?], vein: Int, rock: Rock) -> Bool {
  0 <= vein < known.size and every history: History {
    if history.explains(survey) and agrees(history, known) { history.rocks[vein] == rock }
  }
}

// Finds the shortest argument against a rock, from a dated block if it can, or else an early one.
fn Inquiry.refute(self, vein: Int, rock: Rock, pace: Pace) -> Refutation? {
  require 0 <= vein < @known.size
  claim if result is some(found) {
    found.rock == rock and found.argument.pace == pace and @upholds(found, vein)
  }

  claim (result is not none) == @can_refute(vein, rock, pace)

  var assumed = Markings.without_crosses(@known)
  assumed.labels[vein] = rock
  premises = Premises.of(@survey, assumed, @estimate, pace)
  prove identical(premises, @assuming(vein, rock, pace))

  blocks = @survey.veins.blocks(vein)
    .sorted_by(cell => (@survey.date(cell) is none, @estimate.earliest[cell]))
  for reach in 1..=@reach {
    invariant reach == 1
      or every cell in blocks { not premises.break_within(cell, none, reach - 1) }

    for cell in blocks {
      steps = premises.pursue(cell, none, reach) else continue
      proof more_reach_will_do(premises, cell, none, reach, @reach)
      return Refutation { rock, argument: Argument { pace, steps } }
    }
  }

  none
}

// Labels all the veins that deductions can reach, round after round.
pub fn solve(survey: Survey, givens: [Rock?], reach: Reach) -> Labels {
  require givens.size == survey.veins.count()
  claim terminates
  claim result.size == givens.size
  claim every history: History {
    if history.explains(survey) and agrees(history, givens) { agrees(history, result) }
  }

  claim always_reached(result, survey, givens, reach)

  var known: Labels = copy givens
  loop {
    // Each round adds only labels that any player would reach too.
    invariant always_reached(known, survey, givens, reach)
    decreases known.count_of(none)

    inquiry = Inquiry(copy survey, copy known, reach)
    for vein in 0..known.size {
      invariant known == inquiry.known or known.count_of(none) < inquiry.known.count_of(none)

      if known[vein] is none and inquiry.deduce(vein) is some(found) {
        prove every later: Inquiry {
          every answer: History {
            if later.builds_on(survey, inquiry.known, reach) and later.is_about(answer) {
              later.settles(vein)
            }
          }
        } by {
          still_settled(inquiry, later, answer, vein)
        }

        known[vein] = found.rock
      }
    }

    if known == inquiry.known { return known }
  }
}

// Whether anyone who starts from the givens and makes no mistake has these labels by the time that
// they run out of arguments, whichever veins they find or guess on the way.
pub spec fn always_reached(labels: [Rock?], survey: Survey, givens: [Rock?], reach: Int) -> Bool {
  every inquiry: Inquiry {
    every answer: History {
      if inquiry.builds_on(survey, givens, reach)
          and inquiry.is_about(answer)
          and inquiry.is_exhausted() {
        inquiry.builds_on(survey, labels, reach)
      }
    }
  }
}
