// What a player can do to an attempt.
part of attempt

pub table Ending | title: Str {
  keep           | "Keep"
  drop           | "Drop"
  rule_out       | "Rule it out"
}

// A label of none erases one. Crossing out the rock that's already crossed out takes the cross off.
// A supposition is made at a block, so that the notebook can name the one that the player chose.
pub type Move =
  | label(vein: Int, rock: Rock?)
  | cross(vein: Int, rock: Rock)
  | suppose(cell: Int, rock: Rock)
  | end_trial(Ending)

pub fn Attempt.allows(self, move: Move) -> Bool {
  match move {
    :label(vein, _) => @can_change(vein)
    :cross(vein, _) => @can_change(vein) and @labels[vein] is none
    :suppose(cell, rock) => {
      vein = vein_at(@puzzle, cell) else return false
      @trial is none and @labels[vein] is none and @crosses[vein] != rock
    }
    :end_trial(_) => @trial is not none
  }
}

fn Attempt.can_change(self, vein: Int) -> Bool {
  0 <= vein < @labels.size and not @is_given(vein) and @supposed_vein() != vein and not @is_solved()
}

// A move that isn't allowed changes nothing.
pub fn Attempt.play(edit self, move: Move) {
  if not @allows(move) { return }
  match move {
    :label(vein, rock) => @label(vein, rock)
    :cross(vein, rock) => @cross_out(vein, rock)
    :suppose(cell, rock) => @suppose(cell, rock)
    :end_trial(ending) => @end_trial(ending)
  }
}

fn Attempt.label(edit self, vein: Int, rock: Rock?) {
  trial = @trial.take()
  @labels[vein] = rock
  if @crosses[vein] == rock { @crosses[vein] = none }

  // Solving the face ends a trial.
  if not @is_solved() { @trial = trial }
}

fn Attempt.cross_out(edit self, vein: Int, rock: Rock) {
  match @crosses[vein] {
    none => @crosses[vein] = rock
    some(first) if first == rock => @crosses[vein] = none
    some(first) => @label(vein, Rock.all.first_where(it => it != first and it != rock))
  }
}

fn Attempt.suppose(edit self, cell: Int, rock: Rock) {
  trial = Trial { cell, rock, labels: @labels, crosses: @crosses }
  @label(vein_at(@puzzle, cell) else panic("air has no rock to suppose"), rock)
  if not @is_solved() { @trial = trial }
}

fn Attempt.end_trial(edit self, ending: Ending) {
  trial = @trial.take() else panic("no trial is open")
  if ending == :keep { return }
  @labels = trial.labels
  @crosses = trial.crosses
  if ending == :rule_out {
    @cross_out(vein_at(@puzzle, trial.cell) else panic("a trial is about air"), trial.rock)
  }
}
