part of deduction

// A complete record fixes every exposure. So if arguments leave a vein two rocks, both would fell
// its blocks on time, and one of them isn't the true one.
pub proof fn unsettled_is_silent(inquiry: Inquiry, answer: History, vein: Int) {
  require inquiry.survey.is_complete() and inquiry.is_about(answer)
  require 0 <= vein < inquiry.known.size and not inquiry.settles(vein)
  claim answer.leaves_no_evidence(inquiry.survey, vein)

  if inquiry.can_refute(vein, :soft, :slowest) {
    unrefuted_is_hidden(inquiry, answer, vein, :medium, :medium, :hard)
    unrefuted_is_hidden(inquiry, answer, vein, :medium, :hard, :hard)
  } else {
    unrefuted_is_hidden(inquiry, answer, vein, :soft, :soft, :medium)
    unrefuted_is_hidden(inquiry, answer, vein, :soft, :medium, :medium)
  }
}

// A rock leaves no trace if it lies between one that isn't too soft and one that isn't too hard.
proof fn unrefuted_is_hidden(
  inquiry: Inquiry,
  answer: History,
  vein: Int,
  softest: Rock,
  rock: Rock,
  hardest: Rock,
) {
  spec survey = inquiry.survey

  require survey.is_complete() and inquiry.is_about(answer) and 0 <= vein < inquiry.known.size
  require softest.hardness <= rock.hardness <= hardest.hardness
  require not inquiry.can_refute(vein, softest, :slowest)
  require not inquiry.can_refute(vein, hardest, :fastest)

  claim answer.would_hide(survey, vein, rock)

  prove inquiry.estimate.falls(:fastest) == inquiry.estimate.earliest
  prove survey.sees_alike(inquiry.estimate.falls(:fastest), answer.falls)
  prove survey.sees_alike(inquiry.estimate.falls(:slowest), answer.falls)
  prove every cell, fall in answer.falls {
    if survey.veins.at(cell) == vein {
      Exposure.of(survey.grid(), answer.falls, cell)
        .seems_to_fell(rock.hardness, fall, survey.outlines.second)
    }
  } by {
    prove not inquiry.assuming(vein, softest, :slowest).break_within(cell, none, 1)
    prove not inquiry.assuming(vein, hardest, :fastest).break_within(cell, none, 1)
  }

  prove every other: History {
    if other.is_lawful(survey.veins) and other.rocks == answer.rocks.with_item_at(vein, rock) {
      survey.sees_alike(answer.falls, other.falls)
    }
  } by {
    rocks_settle_falls(survey, other, answer.falls)
  }
}

// Right labels never spoil a deduction, so veins can be found in any order.
pub proof fn still_settled(earlier: Inquiry, later: Inquiry, answer: History, vein: Int) {
  require later.builds_on(earlier.survey, earlier.known, earlier.reach) and later.is_about(answer)
  require earlier.settles(vein)
  claim later.settles(vein)

  prove every rock: Rock {
    every pace: Pace {
      if earlier.can_refute(vein, rock, pace) { later.can_refute(vein, rock, pace) }
    }
  } by {
    still_refuted(earlier, later, answer, vein, rock, pace)
  }

  // If the vein is soft, no argument can say otherwise.
  refuted_is_false(later, answer, vein, :soft, :slowest)
  refuted_is_false(later, answer, vein, :medium, :fastest)
}

proof fn refuted_is_false(inquiry: Inquiry, answer: History, vein: Int, rock: Rock, pace: Pace) {
  require inquiry.is_about(answer) and 0 <= vein < inquiry.known.size
  claim if inquiry.can_refute(vein, rock, pace) {
    not is_limit(pace, rock.hardness, answer.rocks[vein].hardness)
  }

  premises = inquiry.assuming(vein, rock, pace)
  if not is_limit(pace, rock.hardness, answer.rocks[vein].hardness) { return }
  prove every cell in 0..premises.falls.size {
    not premises.break_within(cell, none, inquiry.reach)
  } by {
    argument.truth_is_unbroken(premises, answer, cell, none, inquiry.reach)
  }
}

proof fn still_refuted(
  earlier: Inquiry,
  later: Inquiry,
  answer: History,
  vein: Int,
  rock: Rock,
  pace: Pace,
) {
  require later.builds_on(earlier.survey, earlier.known, earlier.reach) and later.is_about(answer)
  require earlier.can_refute(vein, rock, pace)
  claim later.can_refute(vein, rock, pace)

  knew =
    Premises.of(earlier.survey, Markings.without_crosses(earlier.known), earlier.estimate, pace)
  knows = Premises.of(later.survey, Markings.without_crosses(later.known), later.estimate, pace)
  if pace == :fastest {
    argument.softer_falls_sooner(knew, knows)
  } else {
    argument.softer_falls_sooner(knows, knew)
  }

  loose = earlier.assuming(vein, rock, pace)
  tight = later.assuming(vein, rock, pace)

  // More labels give a tighter estimate, which leaves nothing to learn outside the vein.
  prove tight.tighten(loose)
  prove every cell in 0..tight.falls.size {
    if later.survey.veins.at(cell) != vein { tight.are_spent_at(cell) }
  } by {
    argument.replay_is_spent(knows, tight, answer, cell)
  }

  prove every cell in 0..tight.falls.size {
    if loose.break_within(cell, none, earlier.reach) { tight.break_in(vein, later.reach) }
  } by {
    argument.argument_survives(loose, tight, vein, cell, none, none, earlier.reach, later.reach)
  }
}
