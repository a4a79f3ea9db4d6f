import ./rules/faces { Face }
import ./rules/puzzle { Puzzle }
import ./rules/samples { cell_of, first_puzzle, hints_in_a_game, ledge }

test "a contradiction quotes the outline that it runs into" {
  // The outlines are of winters 3 and 6. A1 falls before the first, and C1 between the two.
  survey = ledge([:soft, :hard], [])
  expect contradicted_fate(survey, :fastest, 0) == "A1 was gone from the outline of winter 3"
  expect contradicted_fate(survey, :slowest, 2) == "C1 stood in the outline of winter 3"
  expect contradicted_fate(survey, :fastest, 2) == "C1 was gone from the outline of winter 6"
}

test "an outline limits a block's hardness only on the side that it has seen" {
  // These fall before, between and after the outlines of winters 3 and 6.
  survey = first_puzzle(:child).survey
  expect ["E1", "G1", "I7"].map(block => hardness_limits(survey, cell_of(survey.grid(), block)))
    == [
      "no more than its wear after winter 3",
      "more than its wear after winter 3, and no more than its wear after winter 6",
      "more than its wear after winter 6",
    ]
}

fn numbers_in(sentence: Str) -> List<Int> {
  sentence.replace(",", "").replace(".", "").words().list().filter_map(word => word.to_int())
}

// Counts a step's wear a winter at a time, as a player would.
fn tally(step: Step, last: Int) -> Int {
  covers = [step.exposure.top, step.exposure.left, step.exposure.right, step.exposure.bottom]
  var wear = 0
  for winter in 1..=last { wear += covers.count(fall => fall < winter) }
  wear
}

// Checks a step's sentence, and returns the winter that it names.
fn read_step(sentence: Str, name: Str, step: Step, opening: Str, rock: Rock) -> Int {
  [winter, hardness] = numbers_in(sentence) else panic("a step names a winter and a hardness")
  expect sentence.starts_with("{opening} {name} would ") and hardness == rock.hardness
  if sentence.contains("would be gone") {
    expect tally(step, winter - 1) < hardness <= tally(step, winter)
  } else {
    expect tally(step, winter) < hardness
  }

  winter
}

// Checks that a quote of the record is true, and that the last step can't be.
fn read_quote(puzzle: Puzzle, quote: Str, cell: Int, last_step: Str, step_winter: Int) {
  [winter] = numbers_in(quote) else panic("a quote names one winter")
  (fall, outlines) = (puzzle.answer.falls[cell], puzzle.survey.outlines)
  says_gone = last_step.contains("would be gone")
  expect quote.starts_with("{puzzle.survey.grid().name(cell)} ")
  if quote.contains(" fell in ") {
    expect winter == fall and puzzle.survey.dated_blocks().has(cell)
    expect says_gone == (step_winter < winter)
    return
  }

  expect winter == outlines.first or winter == outlines.second
  if quote.contains(" stood in ") {
    expect says_gone and step_winter <= winter < fall
  } else {
    expect not says_gone and fall <= winter <= step_winter
  }
}

test "every hint reads as a true argument, and owns up to the rocks that it doesn't know" (
  face: Face,
  seed: Int,
) {
  set_time_limit(120s)
  puzzle = Puzzle.make(face.recipe(), seed)
  survey = puzzle.survey
  for (markings, hint) in hints_in_a_game(puzzle, seed) {
    for refutation in hint.refutations {
      (pace, steps) = (refutation.argument.pace, refutation.argument.steps)
      for index, step in steps {
        sentence = conclusion(survey, markings, hint.vein, pace, step)
        vein = survey.veins.at(step.cell) else panic("a step is about air")
        kindest = if sentence.contains("would be gone") { Rock.hard } else { Rock.soft }
        (opening, rock) = match markings.labels[vein] {
          some(label) => ("Being {label.name},", label)
          none if vein == hint.vein => ("Then", refutation.rock)
          none => ("Even if it's {kindest.name},", kindest)
        }

        winter = read_step(sentence, survey.grid().name(step.cell), step, opening, rock)
        if index == steps.size - 1 {
          read_quote(
            puzzle,
            contradicted_fate(survey, pace, step.cell),
            step.cell,
            sentence,
            winter,
          )
        }
      }
    }

    headings = hint.refutations.map(assumption).join(" ")
    expect Rock.all.filter(rock => not headings.contains(rock.name)) == [hint.rock]
  }
}
