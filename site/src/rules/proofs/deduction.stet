part of deduction

// A complete record fixes every exposure. So if arguments leave a vein two rocks, both would fell
// its blocks on time, and one of them isn't the true one.
pub proof fn unsettled_is_silent(inquiry: Inquiry, answer: History, vein: Int) {
  require inquiry.survey.is_complete() and inquiry.is_about(answer)
  require 0 <= vein < inquiry.known.size and not inquiry.settles(vein)
  claim answer.leaves_no_evidence(inquiry.survey, vein)

  if inquiry.can_refute(vein, :soft, :slowest) {
    unrefuted_is_hidden(inquiry, answer, vein, :medium, :medium, :hard)
    unrefuted_is_hidden(inquiry, answer, vein, :medium, :hard, :hard)
  } else {
    unrefuted_is_hidden(inquiry, answer, vein, :soft, :soft, :medium)
    unrefuted_is_hidden(inquiry, answer, vein, :soft, :medium, :medium)
  }
}

proof fn unrefuted_is_hidden(
  inquiry: Inquiry,
  answer: History,
  vein: Int,
  softest: Rock,
  rock: Rock,
  hardest: Rock,
) {
  spec survey = inquiry.survey

  require survey.is_complete() and inquiry.is_about(answer) and 0 <= vein < inquiry.known.size
  require softest.hardness <= rock.hardness <= hardest.hardness
  require not inquiry.can_refute(vein, softest, :slowest)
  require not inquiry.can_refute(vein, hardest, :fastest)

  claim answer.would_hide(survey, vein, rock)

  prove inquiry.estimate.falls(:fastest) == inquiry.estimate.earliest
  prove survey.sees_alike(inquiry.estimate.falls(:fastest), answer.falls)
  prove survey.sees_alike(inquiry.estimate.falls(:slowest), answer.falls)
  prove every cell, fall in answer.falls {
    if survey.veins.at(cell) == vein {
      Exposure.of(survey.grid(), answer.falls, cell)
        .seems_to_fell(rock.hardness, fall, survey.outlines.second)
    }
  } by {
    prove not inquiry.supposing(vein, softest, :slowest).break_within(cell, none, 1)
    prove not inquiry.supposing(vein, hardest, :fastest).break_within(cell, none, 1)
  }

  prove every other: History {
    if other.is_lawful(survey.veins) and other.rocks == answer.rocks.with_item_at(vein, rock) {
      survey.sees_alike(answer.falls, other.falls)
    }
  } by {
    rocks_settle_falls(survey, other, answer.falls)
  }
}
