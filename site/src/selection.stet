// The block that the player has chosen.
import ./advising
import ./rules/grid { Side }
import ./session

pub var cell: Int? = none

pub live vein: Int? = if @cell is some(chosen) {
  session.puzzle.survey.veins.at(chosen)
} else {
  none
}

// Choosing open air chooses nothing.
pub fn choose(wanted: Int?) {
  advising.dismiss()
  @cell = if wanted is some(chosen) and session.puzzle.survey.veins.at(chosen) is not none {
    wanted
  } else {
    none
  }
}

pub fn let_go() { choose(none) }

// Moves to the next block that way, across any air. With nothing chosen, it picks the first block.
pub fn move_toward(side: Side) {
  veins = session.puzzle.survey.veins
  var next = @cell else return choose(veins.blocks(0).first())
  loop {
    next = veins.grid.neighbor(next, side) else return
    if veins.at(next) is not none { return choose(next) }
  }
}
