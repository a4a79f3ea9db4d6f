// Replacing the open puzzle, and asking first if that would erase the player's work.
import widgets/dialog
import widgets/toasts
import ./rules/link { Number, last_number }
import ./saving { Progress }
import ./selection
import ./session

// New veins keep the face's shape, and make another puzzle in it.
pub type Start = same_puzzle | first_puzzle | new_veins | linked(Number)

// It's `overtaken` if another tab changed the face first. That change is then shown instead.
pub type Outcome = replaced | declined | overtaken

// This is the only way to replace a puzzle.
pub fn begin_again(start: Start) -> Outcome {
  consent = await seek_consent(start)
  if consent == :refused { return :declined }
  if consent == :given and replace_puzzle(start) { return :replaced }
  toasts.show("Nothing was erased, since another tab has changed this face.", duration: 10s)
  :overtaken
}

type Consent = given | refused | outdated

fn seek_consent(start: Start) -> Consent {
  // No single press throws away a puzzle that has the player's labels or crosses.
  claim if result == :given and (old session.attempt).is_marked_now() {
    dialog.confirm returned true
  }

  // A yes counts only for the puzzle and the work that were there when it was asked for.
  claim if result == :given { session.stake == old session.stake }

  if not session.attempt.is_marked_now() { return :given }
  asked_about = copy session.stake
  lost = if session.attempt.shows_a_cross() { "labels and crosses" } else { "labels" }
  detail = if start is :linked(number) {
    "The link opens no. {number} in place of no. {session.seed}, which you've begun."
  } else {
    ""
  }

  is_yes = await dialog.confirm(
    "Erase your {lost} on {session.face.title}?",
    detail: detail,
    accept: "Erase",
    is_destructive: true,
  )

  if not is_yes { return :refused }
  if session.stake == asked_about { :given } else { :outdated }
}

fn replace_puzzle(start: Start) -> Bool {
  next_seed = match start {
    :same_puzzle => session.seed
    :first_puzzle => session.face.first_seed
    :new_veins => Random.below(last_number + 1)
    :linked(number) => number
  }

  selection.let_go()
  session.forget_recent()
  session.save(Progress { seed: next_seed })
}
