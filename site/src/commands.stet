// The keyboard's shortcuts. The same list is shown in the help.
import widgets/shortcuts { Command, Keys }
import ./advising
import ./film
import ./playing
import ./rules/attempt { Ending }
import ./rules/grid { Side }
import ./rules/weather { Rock }
import ./selection

pub type Order =
  | label(Rock)
  | erase
  | cross(Rock)
  | suppose(Rock)
  | end_trial(Ending)
  | move(Side)
  | let_go
  | hint
  | check
  | play
  | undo
  | redo

pub const all: List<Command<Order>> = [
  command(:label(:soft), "Label the vein soft", "s"),
  command(:label(:medium), "Label the vein medium", "m"),
  command(:label(:hard), "Label the vein hard", "h"),
  command(:erase, "Erase its label", "backspace"),
  command(:cross(:soft), "Cross out soft", "shift+s"),
  command(:cross(:medium), "Cross out medium", "shift+m"),
  command(:cross(:hard), "Cross out hard", "shift+h"),
  command(:suppose(:soft), "Suppose it's soft", "1"),
  command(:suppose(:medium), "Suppose it's medium", "2"),
  command(:suppose(:hard), "Suppose it's hard", "3"),
  command(:end_trial(:keep), "Keep the trial", "k"),
  command(:end_trial(:drop), "Drop the trial", "d"),
  command(:end_trial(:rule_out), "Rule out the supposed rock", "r"),
  command(:move(:top), "Go up a block", "up"),
  command(:move(:bottom), "Go down a block", "down"),
  command(:move(:left), "Go left a block", "left"),
  command(:move(:right), "Go right a block", "right"),
  command(:let_go, "Choose no block", "escape"),
  command(:hint, "Ask for a hint", "i"),
  command(:check, "Check the labels", "c"),
  command(:play, "Play or pause the winters", "p"),
  command(:undo, "Undo", "mod+z"),
  command(:redo, "Redo", "mod+shift+z"),
]

fn command(id: Order, label: Str, keys: Keys) -> Command<Order> { Command { id, label, keys } }

pub fn run(order: Order) {
  match order {
    :label(rock) => playing.label_selected(rock)
    :erase => playing.label_selected(none)
    :cross(rock) => playing.cross_selected(rock)
    :suppose(rock) => playing.suppose_selected(rock)
    :end_trial(ending) => playing.end_trial(ending)
    :move(side) => selection.move_toward(side)
    :let_go => selection.let_go()
    :hint => advising.ask_for_hint()
    :check => advising.check_labels()
    :play => film.play_or_pause()
    :undo => playing.undo()
    :redo => playing.redo()
  }
}
