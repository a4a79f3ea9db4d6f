// Asking for a hint or a check, and the one that's showing. advice.stet draws it.
import ./asking
import ./film
import ./rules/argument { Argument }
import ./rules/deduction { Deduction }
import ./rules/estimate { Estimate }
import ./rules/markings { Markings }
import ./saving { Progress }
import ./selection
import ./session

// The answer to the latest press of Hint or Check. It lasts until the work or the block changes.
pub type Advice = hint(Deduction) | clash(Argument) | no_clash

pub var advice: Advice? = none

tested claim asking.open.is_empty() or @advice is some(:hint(_) | :clash(_))

// What the charts and the dates on the face are worked out from. While a hint is showing, they set
// aside all that it does.
pub live working: Markings = if @advice is some(:hint(_)) {
  session.attempt.markings_for_hints()
} else {
  session.attempt.markings
}

pub live estimate: Estimate = Estimate.of(session.puzzle.survey, @working)

pub live can_hint: Bool = session.attempt.trial is none

pub live can_check: Bool = not session.is_solved
  and session.attempt.is_marked_now()
  and @advice is not some(:clash(_) | :no_clash)

pub fn ask_for_hint() {
  if not @can_hint { return }
  hint = session.attempt.hint(selection.vein) else return
  var next = copy session.progress
  if not next.hinted.has(hint.vein) { next.hinted.push(hint.vein) }
  if not session.save(next) { return }
  film.rewind()
  selection.choose(hint.first_block())
  give(:hint(hint))
}

pub fn check_labels() {
  if not @can_check { return }
  checks = session.progress.checks.saturating_add(1)
  if not session.save(Progress { ..session.progress, checks }) { return }
  if session.attempt.clash() is some(clash) {
    film.rewind()
    selection.choose(clash.steps[0].cell)
    give(:clash(clash))
  } else {
    give(:no_clash)
  }
}

// The heading is scrolled to last, so that it's what shows if the window is too short for both.
fn give(given: Advice) {
  dismiss()
  @advice = given
  Window.scroll_into_view("advice-opening")
  Window.scroll_into_view("advice-heading")
}

pub fn dismiss() {
  @advice = none
  asking.close_all()
}
