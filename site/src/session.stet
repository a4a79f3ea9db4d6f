// The state of play: which face is open, the work on it, and the block that's being looked at.
import extra/undo
import widgets/dialog
import widgets/toasts
import ./advising
import ./film
import ./rules/attempt { Attempt, Ending, Move, Work }
import ./rules/faces { Face }
import ./rules/link { Link, Number, last_number }
import ./rules/puzzle { Puzzle }
import ./rules/weather { Rock }
import ./saving { Progress, Standing }
import ./selection
import ./slots { slots }

// New veins keep the face's shape, and make another puzzle in it.
pub type Start = same_puzzle | first_puzzle | new_veins | linked(Number)

live saved = slots(on.outside_change: notice_other_tab())

pub var face: Face = @saved.last_played
pub var history = undo.History<Work>.new()

pub live progress: Progress = @saved.of(@face).progress

// This is a value of its own so that the puzzle isn't remade at each label.
live seed = @progress.seed
pub live puzzle: Puzzle = Puzzle.make(@face.recipe(), @seed)

pub live attempt: Attempt = Attempt.resume(@puzzle, @progress.work())

// A puzzle and the work on it, without the counts of hints and checks.
data Stake { face: Face, seed: Int, work: Work }

// What the player stands to lose if this puzzle is replaced.
live stake = Stake { face: @face, seed: @seed, work: @attempt.work() }

// The same, with the work just as it's saved. This can change while `stake` doesn't, as when
// another tab starts over after its labels were all taken off, and that too ends this tab's Undo.
live saved_stake = Stake { face: @face, seed: @seed, work: @progress.work() }

// What this tab last knew to be saved, which its Undo and its advice are about.
var noticed = @saved_stake
tested claim @noticed == @saved_stake

pub live is_solved: Bool = @attempt.is_solved()

pub live can_label: Bool = selection.vein is some(vein) and @attempt.allows(:label(vein, none))

pub fn can_cross(rock: Rock) -> Bool {
  selection.vein is some(vein) and @attempt.allows(:cross(vein, rock))
}

pub fn can_suppose(rock: Rock) -> Bool {
  selection.cell is some(cell) and @attempt.allows(:suppose(cell, rock))
}

pub fn open_face(chosen: Face) {
  if chosen != @face { show_face(chosen) }
  @saved.set_last_played(chosen)
}

fn show_face(chosen: Face) {
  selection.let_go()
  forget_recent()
  @face = chosen
  @noticed = @saved_stake
}

// The face is shown first, so that the player can see any work that the link would erase. If it has
// the link's puzzle already, that work is kept.
pub fn open_link(link: Link) {
  show_face(link.face)

  // This comes round again only if another tab has changed the face, and then asks afresh.
  while @seed != link.number {
    if await begin_again(:linked(link.number)) is :declined {
      @saved.recall_last_played()
      return show_face(@saved.last_played)
    }
  }

  @saved.set_last_played(link.face)
}

// It's `overtaken` if another tab changed the face first. That change is then shown instead.
pub type Outcome = begun | declined | overtaken

// This is the only way to replace a puzzle.
pub fn begin_again(start: Start) -> Outcome {
  consent = await seek_consent(start)
  if consent == :refused { return :declined }
  if consent == :given and replace_puzzle(start) { return :begun }
  toasts.show("Nothing was erased, since another tab has changed this face.", duration: 10s)
  :overtaken
}

type Consent = given | refused | outdated

fn seek_consent(start: Start) -> Consent {
  // No single press throws away a puzzle that has the player's labels or crosses.
  claim if result == :given and (old @attempt).is_begun() { dialog.confirm returned true }

  // A yes counts only for the puzzle and the work that were there when it was asked for.
  claim if result == :given { @stake == old @stake }

  if not @attempt.is_begun() { return :given }
  asked_about = copy @stake
  lost = if @attempt.shows_a_cross() { "labels and crosses" } else { "labels" }
  detail = if start is :linked(number) {
    "The link opens no. {number} in place of no. {@seed}, which you've begun."
  } else {
    ""
  }

  is_yes = await dialog.confirm(
    "Erase your {lost} on {@face.title}?",
    detail: detail,
    accept: "Erase",
    is_destructive: true,
  )

  if not is_yes { return :refused }
  if @stake == asked_about { :given } else { :outdated }
}

fn replace_puzzle(start: Start) -> Bool {
  next_seed = match start {
    :same_puzzle => @seed
    :first_puzzle => @face.first_seed
    :new_veins => Random.below(last_number + 1)
    :linked(number) => number
  }

  selection.let_go()
  forget_recent()
  save(Progress { seed: next_seed })
}

pub fn standing(of: Face) -> Standing { @saved.of(of).standing() }

pub fn label_selected(rock: Rock?) { play(:label(selection.vein else return, rock)) }
pub fn cross_selected(rock: Rock) { play(:cross(selection.vein else return, rock)) }
pub fn suppose_selected(rock: Rock) { play(:suppose(selection.cell else return, rock)) }
pub fn end_trial(ending: Ending) { play(:end_trial(ending)) }

pub fn undo() {
  var work = @attempt.work()
  if @history.undo(edit work) { save_work(work) }
}

pub fn redo() {
  var work = @attempt.work()
  if @history.redo(edit work) { save_work(work) }
}

// A move that changes anything is one step of Undo.
fn play(move: Move) {
  var next = copy @attempt
  next.play(move)
  if next.work() == @attempt.work() { return }
  @history.record(@attempt.work())
  save_work(next.work())
}

fn save_work(work: Work) {
  advising.dismiss()
  if save(@progress.with_work(work)) and @is_solved {
    save_solved_mark()
    celebrate()
  }
}

fn save_solved_mark() { @saved.change(@face, it => it.was_solved = true) }

fn celebrate() {
  forget_recent()
  selection.let_go()
  film.play_or_pause()
}

// Returns false if this tab had missed another's save. It then shows that, and saves nothing.
pub fn save(next: Progress) -> Bool {
  (seen, before) = (copy @progress, copy @stake)
  is_saved = @saved.change(@face, it => it.replace(seen, next))

  // `change` may first report a save that this tab had missed, which has to be compared with what
  // the tab knew before. So this comes after it.
  @noticed = @saved_stake
  if not is_saved { forget_recent() }

  // A hint or a check only changes a count, which doesn't make this the face last played.
  if is_saved and @stake != before { @saved.set_last_played(@face) }
  is_saved
}

// A save of another face, or of a count of hints or checks, has no bearing on this tab's play.
fn notice_other_tab() {
  if @noticed == @saved_stake { return }
  @noticed = @saved_stake
  forget_recent()
}

// What was done on one puzzle means nothing on another, or once another tab has changed it.
fn forget_recent() {
  @history.clear()
  advising.dismiss()
  film.rewind()
}
