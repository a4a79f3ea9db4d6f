// Makes puzzles: lays the veins, weathers the face, and forgets every date that isn't needed.
import random { Rng }
import ./carving { Carving }
import ./deduction { Inquiry, Reach, solve, still_settled, unsettled_is_silent }
import ./markings { Labels, agrees }
import ./survey { History, Outlines, Survey }
import ./veins { Veins }
import ./weather { Rock }

// A puzzle keeps `fewest_dates` even if it could do with fewer.
pub data Recipe {
  carving: Carving,
  outlines: Outlines,
  vein_size: Size,
  reach: Reach,
  fewest_dates: Int,
}

pub type Puzzle {
  pub readonly survey: Survey,
  pub readonly givens: Labels,
  pub readonly answer: History,
  pub readonly reach: Reach,
}
  // The answer fits all the evidence, and no other labeling does.
  claim @answer.explains(@survey) and agrees(@answer, @givens)
  claim has_only(@answer.rocks, @survey, @givens)
  // Only a vein that leaves no evidence is given.
  claim every vein, given in @givens { given is none or @answer.leaves_no_evidence(@survey, vein) }
  claim needs_no_guess(@answer, @survey, @givens, @reach)

// And every such vein is given, or else the puzzle would have two answers.
pub proof fn silent_veins_are_given(puzzle: Puzzle, vein: Int) {
  require puzzle.answer.leaves_no_evidence(puzzle.survey, vein)
  claim puzzle.givens[vein] is not none

  prove every rock: Rock {
    if puzzle.givens[vein] is none and puzzle.answer.would_hide(puzzle.survey, vein, rock) {
      rock == puzzle.answer.rocks[vein]
    }
  } by {
    other = History.of(puzzle.survey.veins, puzzle.answer.rocks.with_item_at(vein, rock))
    prove other.explains(puzzle.survey) and agrees(other, puzzle.givens)
  }
}

spec fn has_only(rocks: [Rock], survey: Survey, givens: [Rock?]) -> Bool {
  every history: History {
    if history.explains(survey) and agrees(history, givens) { history.rocks == rocks }
  }
}

// Whichever veins a player has right, an argument settles another, until there are none left.
spec fn needs_no_guess(answer: History, survey: Survey, givens: [Rock?], reach: Int) -> Bool {
  every inquiry: Inquiry {
    if inquiry.builds_on(survey, givens, reach)
        and inquiry.is_about(answer)
        and inquiry.is_exhausted() {
      every label in inquiry.known { label is not none }
    }
  }
}

pub fn Puzzle.make(recipe: Recipe, seed: Int) -> Puzzle {
  claim never panics except ["deep recursion", weights_refused]
  claim terminates
  claim result.survey.grid() == recipe.carving.grid and result.survey.outlines == recipe.outlines
  claim every cell, is_stone in recipe.carving.is_stone {
    is_stone == (result.survey.veins.at(cell) is not none)
  }

  var rng = random.new(seed)
  veins = Veins.lay(recipe.carving, recipe.vein_size, edit rng)
  answer = History.of(veins, deal_rocks(veins, edit rng))
  survey = Survey.complete(veins, recipe.outlines, answer)

  var puzzle = Puzzle { givens: silent_veins(survey, answer), survey, answer, reach: recipe.reach }
  var dated = puzzle.survey.dated_blocks()
  rng.shuffle(edit dated)
  for cell in dated {
    if puzzle.survey.dated_blocks().size > recipe.fewest_dates { puzzle.try_without_date(cell) }
  }

  puzzle
}

// A vein tends to differ from those beside it, which keeps one rock from filling a whole cheek.
fn deal_rocks(veins: Veins, edit rng: Rng) -> List<Rock> {
  claim result.size == veins.count()

  var rocks = List<Rock>()
  for vein in 0..veins.count() {
    beside = veins.blocks(vein)
      .flat_map(cell => veins.grid.neighbors(cell))
      .filter_map(cell => rocks.get(try veins.at(cell)))
    weights = Rock.all.map(rock => 1.0 / F64(1 + 2 * beside.count(other => other == rock)))
    rocks.push(Rock.all[rng.weighted(weights) else weights_refused()])
  }

  rocks
}

// `weighted` is said to accept any weights with a positive total, but it doesn't claim that.
fn weights_refused() -> never { panic("every rock has some weight") }

// Labels the veins that even a date on every fallen block couldn't tell from another rock.
fn silent_veins(complete: Survey, answer: History) -> Labels {
  proved require answer.explains(complete) and complete.is_complete()
  claim agrees(answer, result) and has_only(answer.rocks, complete, result)
  claim every vein, given in result { given is none or answer.leaves_no_evidence(complete, vein) }
  claim needs_no_guess(answer, complete, result, 1)

  blank: Labels = List.filled(answer.rocks.size, none)
  inquiry = Inquiry(complete, blank, 1)
  prove every vein in 0..blank.size {
    if not inquiry.settles(vein) { answer.leaves_no_evidence(complete, vein) }
  } by {
    unsettled_is_silent(inquiry, answer, vein)
  }

  prove every later: Inquiry {
    every vein in 0..blank.size {
      if later.builds_on(complete, blank, 1) and later.is_about(answer) and inquiry.settles(vein) {
        later.settles(vein)
      }
    }
  } by {
    still_settled(inquiry, later, answer, vein)
  }

  List.filled_by(blank.size, vein => if inquiry.deduce(vein) is none {
    answer.rocks[vein]
  } else {
    none
  })
}

fn Puzzle.try_without_date(edit self, cell: Int) {
  require 0 <= cell < @survey.record.size
  claim @survey.veins == old @survey.veins and @survey.outlines == old @survey.outlines

  thinner = @survey.without_date(cell)
  if solve(thinner, @givens, @reach).all(label => label is not none) { @survey = thinner }
}
