// The player's moves on the chosen vein, and Undo.
import extra/undo
import ./advising
import ./film
import ./rules/attempt { Ending, Move, Work }
import ./rules/weather { Rock }
import ./selection
import ./session

pub var history = undo.History<Work>.new()

pub live can_label: Bool =
  selection.vein is some(vein) and session.attempt.allows(:label(vein, none))

pub fn can_cross(rock: Rock) -> Bool {
  selection.vein is some(vein) and session.attempt.allows(:cross(vein, rock))
}

pub fn can_suppose(rock: Rock) -> Bool {
  selection.cell is some(cell) and session.attempt.allows(:suppose(cell, rock))
}

pub fn label_selected(rock: Rock?) { play(:label(selection.vein else return, rock)) }
pub fn cross_selected(rock: Rock) { play(:cross(selection.vein else return, rock)) }
pub fn suppose_selected(rock: Rock) { play(:suppose(selection.cell else return, rock)) }
pub fn end_trial(ending: Ending) { play(:end_trial(ending)) }

pub fn undo() {
  var work = session.attempt.work()
  if @history.undo(edit work) { save_work(work) }
}

pub fn redo() {
  var work = session.attempt.work()
  if @history.redo(edit work) { save_work(work) }
}

pub fn clear_history() { @history.clear() }

// A move that changes anything is one step of Undo.
fn play(move: Move) {
  var next = copy session.attempt
  next.play(move)
  if next.work() == session.attempt.work() { return }
  @history.record(session.attempt.work())
  save_work(next.work())
}

fn save_work(work: Work) {
  advising.dismiss()
  if session.save(session.progress.with_work(work)) and session.is_solved {
    session.save_solved_mark()
    celebrate()
  }
}

fn celebrate() {
  session.forget_recent()
  selection.let_go()
  film.play_or_pause()
}
