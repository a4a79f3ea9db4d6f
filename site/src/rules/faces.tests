import crc
import ./puzzle { Puzzle }

// A checksum of each block's vein, rock and record, and of which veins are given.
fn fingerprint(face: Face, seed: Int) -> u32 {
  puzzle = Puzzle.make(face.recipe(), seed)
  var text = ""
  for cell, span in puzzle.survey.record {
    vein = puzzle.survey.veins.at(cell) else continue
    (rock, is_given) = (puzzle.answer.rocks[vein], puzzle.givens[vein] is not none)
    text.add("{cell} {vein} {rock.name} {is_given} {span.earliest} {span.latest}\n")
  }

  crc.crc32(0, text)
}

// A save holds only a seed and its labels, and a link only the seed. If these change on purpose,
// give the slots in slots.stet new keys, and keep the old puzzles for the old links.
test "a saved seed makes the puzzle that it always has" {
  expect Face.all.map(face => fingerprint(face, face.first_seed))
    == [135815875, 2965080409, 626936, 3844663641, 674851080, 2476140760]
  expect Face.all.map(face => fingerprint(face, 999_999_999))
    == [980115329, 1020479597, 2975516257, 1775591877, 353520366, 2567474620]
}
