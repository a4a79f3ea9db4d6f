// Which face is open, and its puzzle and work, kept in step with what this tab and others save.
import ./advising
import ./film
import ./playing
import ./rules/attempt { Attempt, Work }
import ./rules/faces { Face }
import ./rules/puzzle { Puzzle }
import ./saving { Progress, Standing }
import ./selection
import ./slots { slots }

live saved = slots(on.outside_change: notice_other_tab())

pub var face: Face = @saved.last_played

pub live progress: Progress = @saved.of(@face).progress

// This is a value of its own so that the puzzle isn't remade at each label.
pub live seed = @progress.seed
pub live puzzle: Puzzle = Puzzle.make(@face.recipe(), @seed)

pub live attempt: Attempt = Attempt.resume(@puzzle, @progress.work())

// A puzzle and the work on it, without the counts of hints and checks.
pub data Stake { face: Face, seed: Int, work: Work }

// What the player stands to lose if this puzzle is replaced.
pub live stake = Stake { face: @face, seed: @seed, work: @attempt.work() }

// The same, with the work just as it's saved. This can change while `stake` doesn't, as when
// another tab starts over after its labels were all taken off, and that too ends this tab's Undo.
live saved_stake = Stake { face: @face, seed: @seed, work: @progress.work() }

// What this tab last knew to be saved, which its Undo and its advice are about.
var noticed = @saved_stake
tested claim @noticed == @saved_stake

pub live is_solved: Bool = @attempt.is_solved()

pub fn standing(of: Face) -> Standing { @saved.of(of).standing() }

pub fn open_face(chosen: Face) {
  if chosen != @face { show_face(chosen) }
  mark_last_played(chosen)
}

pub fn mark_last_played(played: Face) { @saved.set_last_played(played) }

pub fn show_last_played() {
  @saved.recall_last_played()
  show_face(@saved.last_played)
}

// Showing a face doesn't make it the face last played.
pub fn show_face(chosen: Face) {
  selection.let_go()
  forget_recent()
  @face = chosen
  @noticed = @saved_stake
}

// Returns false if this tab had missed another's save. It then shows that, and saves nothing.
pub fn save(next: Progress) -> Bool {
  (seen, before) = (copy @progress, copy @stake)
  is_saved = @saved.change(@face, it => it.replace(seen, next))

  // `change` may first report a save that this tab had missed, which has to be compared with what
  // the tab knew before. So this comes after it.
  @noticed = @saved_stake
  if not is_saved { forget_recent() }

  // A hint or a check only changes a count, which doesn't make this the face last played.
  if is_saved and @stake != before { mark_last_played(@face) }
  is_saved
}

pub fn save_solved_mark() { @saved.change(@face, it => it.was_solved = true) }

// A save of another face, or of a count of hints or checks, has no bearing on this tab's play.
fn notice_other_tab() {
  if @noticed == @saved_stake { return }
  @noticed = @saved_stake
  forget_recent()
}

// What was done on one puzzle means nothing on another, or once another tab has changed it.
pub fn forget_recent() {
  playing.clear_history()
  advising.dismiss()
  film.rewind()
}
