// A player's labels on a puzzle.
import ./estimate { Labels }
import ./puzzle { Puzzle }
import ./weather { Rock }

pub type Attempt { pub readonly puzzle: Puzzle, pub readonly labels: Labels }
  claim @labels.size == @puzzle.givens.size
  // A given vein always has its given rock.
  claim every vein, given in @puzzle.givens { given is none or @labels[vein] == given }

// Saved labels may be missing, or may have been changed by hand.
pub fn Attempt.resume(take puzzle: Puzzle, saved: [Rock?]) -> Attempt {
  labels = List.filled_by(puzzle.givens.size, vein => {
    if puzzle.givens[vein] is none and vein < saved.size {
      saved[vein]
    } else {
      puzzle.givens[vein]
    }
  })

  Attempt { puzzle, labels }
}

pub fn Attempt.is_given(self, vein: Int) -> Bool { @puzzle.givens[vein] is not none }

pub fn Attempt.to_find(self) -> Int { @puzzle.givens.count(given => given is none) }
pub fn Attempt.unlabeled(self) -> Int { @labels.count(label => label is none) }

pub fn Attempt.is_right(self, vein: Int) -> Bool {
  require 0 <= vein < @labels.size

  @labels[vein] == @puzzle.answer.rocks[vein]
}

pub fn Attempt.is_solved(self) -> Bool {
  claim result == every vein, rock in @puzzle.answer.rocks { @labels[vein] == rock }

  for vein in 0..@labels.size {
    if not @is_right(vein) { return false }
  }

  true
}
