// What a player can do to an attempt.
part of attempt

// A label of none erases one. Crossing out the rock that's already crossed out takes the cross off.
pub type Move = label(vein: Int, rock: Rock?) | cross(vein: Int, rock: Rock)

pub fn Attempt.allows(self, move: Move) -> Bool {
  match move {
    :label(vein, _) => @can_change(vein)
    :cross(vein, _) => @can_change(vein) and @labels[vein] is none
  }
}

fn Attempt.can_change(self, vein: Int) -> Bool {
  0 <= vein < @labels.size and not @is_given(vein) and not @is_solved()
}

// A move that isn't allowed changes nothing.
pub fn Attempt.play(edit self, move: Move) {
  if not @allows(move) { return }
  match move {
    :label(vein, rock) => @label(vein, rock)
    :cross(vein, rock) => @cross_out(vein, rock)
  }
}

fn Attempt.label(edit self, vein: Int, rock: Rock?) {
  @labels[vein] = rock
  if @crosses[vein] == rock { @crosses[vein] = none }
}

fn Attempt.cross_out(edit self, vein: Int, rock: Rock) {
  match @crosses[vein] {
    none => @crosses[vein] = rock
    some(first) if first == rock => @crosses[vein] = none
    some(first) => @label(vein, Rock.all.first_where(it => it != first and it != rock))
  }
}
