// The state of play: which face is open, the work on it, and the block that's being looked at.
import extra/undo
import widgets/dialog
import widgets/toasts
import ./asking
import ./film
import ./rules/argument { Argument }
import ./rules/attempt { Attempt, Ending, Move, Work }
import ./rules/deduction { Deduction }
import ./rules/estimate { Estimate }
import ./rules/faces { Face }
import ./rules/grid { Side }
import ./rules/link { Link, Number, last_number }
import ./rules/markings { Markings }
import ./rules/puzzle { Puzzle }
import ./rules/weather { Rock }
import ./saving { Progress, Standing }
import ./slots { slots }

// The answer to the latest press of Hint or Check. It lasts until the work or the block changes.
pub type Advice = hint(Deduction) | clash(Argument) | no_clash

// New veins keep the face's shape, and make another puzzle in it.
pub type Start = same_puzzle | first_puzzle | new_veins | linked(Number)

live saved = slots(on.outside_change: notice_other_tab())

pub var face: Face = @saved.last_played
pub var selected: Int? = none
pub var advice: Advice? = none
pub var history = undo.History<Work>.new()

tested claim asking.open.is_empty() or @advice is some(:hint(_) | :clash(_))

pub live progress: Progress = @saved.of(@face).progress

// This is a value of its own so that the puzzle isn't remade at each label.
live seed = @progress.seed
pub live puzzle: Puzzle = Puzzle.make(@face.recipe(), @seed)

pub live attempt: Attempt = Attempt.resume(@puzzle, @progress.work())

// A puzzle and the work on it, without the counts of hints and checks.
data Stake { face: Face, seed: Int, work: Work }

// What the player stands to lose if this puzzle is replaced.
live stake = Stake { face: @face, seed: @seed, work: @attempt.work() }

// The same, with the work just as it's saved. This can change while `stake` doesn't, as when
// another tab starts over after its labels were all taken off, and that too ends this tab's Undo.
live saved_stake = Stake { face: @face, seed: @seed, work: @progress.work() }

// What this tab last knew to be saved, which its Undo and its advice are about.
var noticed = @saved_stake
tested claim @noticed == @saved_stake

pub live is_solved: Bool = @attempt.is_solved()

// While a hint is showing, the charts and the dates on the face go by the same markings as it does.
pub live working: Markings = if @advice is some(:hint(_)) {
  @attempt.markings_for_hints()
} else {
  @attempt.markings
}

pub live estimate: Estimate = Estimate.of(@puzzle.survey, @working)

pub live selected_vein: Int? = if @selected is some(cell) {
  @puzzle.survey.veins.at(cell)
} else {
  none
}

pub live can_label: Bool = @selected_vein is some(vein) and @attempt.allows(:label(vein, none))

pub fn can_cross(rock: Rock) -> Bool {
  @selected_vein is some(vein) and @attempt.allows(:cross(vein, rock))
}

pub fn can_suppose(rock: Rock) -> Bool {
  @selected is some(cell) and @attempt.allows(:suppose(cell, rock))
}

pub live can_hint: Bool = @attempt.trial is none

pub live can_check: Bool =
  not @is_solved and @attempt.is_begun() and @advice is not some(:clash(_) | :no_clash)

pub fn open_face(chosen: Face) {
  if chosen != @face { show_face(chosen) }
  @saved.set_last_played(chosen)
}

fn show_face(chosen: Face) {
  @selected = none
  forget_recent()
  @face = chosen
  @noticed = @saved_stake
}

// The face is shown first, so that the player can see any work that the link would erase. If it has
// the link's puzzle already, that work is kept.
pub fn open_link(link: Link) {
  show_face(link.face)

  // This comes round again only if another tab has changed the face, and then asks afresh.
  while @seed != link.number {
    if await begin_again(:linked(link.number)) is :declined {
      @saved.recall_last_played()
      return show_face(@saved.last_played)
    }
  }

  @saved.set_last_played(link.face)
}

// It's `overtaken` if another tab changed the face first. That change is then shown instead.
pub type Outcome = begun | declined | overtaken

// This is the only way to replace a puzzle.
pub fn begin_again(start: Start) -> Outcome {
  consent = await seek_consent(start)
  if consent == :refused { return :declined }
  if consent == :given and replace_puzzle(start) { return :begun }
  toasts.show("Nothing was erased, since another tab has changed this face.", duration: 10s)
  :overtaken
}

type Consent = given | refused | outdated

fn seek_consent(start: Start) -> Consent {
  // No single press throws away a puzzle that has the player's labels or crosses.
  claim if result == :given and (old @attempt).is_begun() { dialog.confirm returned true }

  // A yes counts only for the puzzle and the work that were there when it was asked for.
  claim if result == :given { @stake == old @stake }

  if not @attempt.is_begun() { return :given }
  asked_about = copy @stake
  lost = if @attempt.shows_a_cross() { "labels and crosses" } else { "labels" }
  detail = if start is :linked(number) {
    "The link opens no. {number} in place of no. {@seed}, which you've begun."
  } else {
    ""
  }

  is_yes = await dialog.confirm(
    "Erase your {lost} on {@face.title}?",
    detail: detail,
    accept: "Erase",
    is_destructive: true,
  )

  if not is_yes { return :refused }
  if @stake == asked_about { :given } else { :outdated }
}

fn replace_puzzle(start: Start) -> Bool {
  next_seed = match start {
    :same_puzzle => @seed
    :first_puzzle => @face.first_seed
    :new_veins => Random.below(last_number + 1)
    :linked(number) => number
  }

  @selected = none
  forget_recent()
  save(Progress { seed: next_seed })
}

pub fn standing(of: Face) -> Standing { @saved.of(of).standing() }

// Choosing open air chooses nothing.
pub fn select(cell: Int?) {
  dismiss_advice()
  @selected = if cell is some(chosen) and @puzzle.survey.veins.at(chosen) is not none {
    cell
  } else {
    none
  }
}

// Moves to the next block that way, across any air. With nothing chosen, it picks the first block.
pub fn move_selection(side: Side) {
  veins = @puzzle.survey.veins
  var cell = @selected else return select(veins.blocks(0).first())
  loop {
    cell = veins.grid.neighbor(cell, side) else return
    if veins.at(cell) is not none { return select(cell) }
  }
}

pub fn label_selected(rock: Rock?) { play(:label(@selected_vein else return, rock)) }
pub fn cross_selected(rock: Rock) { play(:cross(@selected_vein else return, rock)) }
pub fn suppose_selected(rock: Rock) { play(:suppose(@selected else return, rock)) }
pub fn end_trial(ending: Ending) { play(:end_trial(ending)) }

pub fn undo() {
  var work = @attempt.work()
  if @history.undo(edit work) { save_work(work) }
}

pub fn redo() {
  var work = @attempt.work()
  if @history.redo(edit work) { save_work(work) }
}

pub fn ask_for_hint() {
  if not @can_hint { return }
  hint = @attempt.hint(@selected_vein) else return
  var next = copy @progress
  if not next.hinted.has(hint.vein) { next.hinted.push(hint.vein) }
  if not save(next) { return }
  film.rewind()
  select(hint.first_block())
  give_advice(:hint(hint))
}

pub fn check_labels() {
  if not @can_check { return }
  if not save(Progress { ..@progress, checks: @progress.checks.saturating_add(1) }) { return }
  if @attempt.clash() is some(clash) {
    film.rewind()
    select(clash.steps[0].cell)
    give_advice(:clash(clash))
  } else {
    give_advice(:no_clash)
  }
}

// The heading is scrolled to last, so that it's what shows if the window is too short for both.
fn give_advice(given: Advice) {
  dismiss_advice()
  @advice = given
  Window.scroll_into_view("advice-opening")
  Window.scroll_into_view("advice-heading")
}

fn dismiss_advice() {
  @advice = none
  asking.close_all()
}

// A move that changes anything is one step of Undo.
fn play(move: Move) {
  var next = copy @attempt
  next.play(move)
  if next.work() == @attempt.work() { return }
  @history.record(@attempt.work())
  save_work(next.work())
}

fn save_work(work: Work) {
  dismiss_advice()
  if save(@progress.with_work(work)) and @is_solved {
    save_solved_mark()
    celebrate()
  }
}

fn save_solved_mark() { @saved.change(@face, it => it.was_solved = true) }

fn celebrate() {
  forget_recent()
  @selected = none
  film.play_or_pause()
}

// Returns false if this tab had missed another's save. It then shows that, and saves nothing.
fn save(next: Progress) -> Bool {
  (seen, before) = (copy @progress, copy @stake)
  is_saved = @saved.change(@face, it => it.replace(seen, next))

  // `change` may first report a save that this tab had missed, which has to be compared with what
  // the tab knew before. So this comes after it.
  @noticed = @saved_stake
  if not is_saved { forget_recent() }

  // A hint or a check only changes a count, which doesn't make this the face last played.
  if is_saved and @stake != before { @saved.set_last_played(@face) }
  is_saved
}

// A save of another face, or of a count of hints or checks, has no bearing on this tab's play.
fn notice_other_tab() {
  if @noticed == @saved_stake { return }
  @noticed = @saved_stake
  forget_recent()
}

// What was done on one puzzle means nothing on another, or once another tab has changed it.
fn forget_recent() {
  @history.clear()
  dismiss_advice()
  film.rewind()
}
