// What a tab does about the saves of another. Reloads and old saves are in saving.tests.
import json
import test_tabs { BrowserTab, css }
import ./commands
import ./player {
  asked_by, click_block, contents, cross_out, follow, go_to_face, label, land, marking, open_first,
  open_game, open_puzzle, open_solved_child, puzzle_named, rock_drawn, save_elsewhere, saved_in,
  sentences, solve_child, standings, supposition, take_hint, tally, title,
}
import ./rules/faces { Face }
import ./rules/samples { first_puzzle, right_labels, trial_at }
import ./rules/weather { Rock }
import ./saving { FaceSave, Progress }

with test_tabs

// Leaves a block chosen, and something both to undo and to redo.
fn game_under_way() -> BrowserTab {
  tab = open_game()
  label(tab, "D2", "Soft")
  label(tab, "I1", "Soft")
  tab.click("Undo")
  tab
}

// Tabs share the work on a face.

test "two tabs share their labels, and Undo can't erase the other's" {
  (one, other) = (open_game(), open_game())
  label(one, "E1", "Medium")
  label(other, "D2", "Soft")
  expect rock_drawn(one, "D6") == "Soft" and one.is_disabled("Undo")
  expect tally(one) == "2 of 11 veins labeled" and tally(other) == tally(one)
}

test "a cross works by key, is one step of Undo, and is saved and shared" {
  set_time_limit(120s)
  (tab, other) = (open_game(), open_game())
  label(other, "D2", "Soft")
  click_block(tab, "G7")
  tab.press("shift+h")
  expect tab.is_disabled("Cross out hard") and tab.is_disabled("Undo")

  click_block(tab, "C3")
  tab.press("shift+s")
  tab.press("shift+m")
  expect marking(tab, "C3") == "labeled hard"
  tab.click("Undo")
  tab.click("Undo")
  expect marking(tab, "C3") == "unlabeled" and tab.is_disabled("Undo")
  tab.click("Redo")
  go_to_face(tab, "The Queen")
  go_to_face(tab, "The Child")
  tab.reload()
  expect marking(tab, "C3") == "unlabeled, with soft crossed out"
  expect marking(other, "C3") == "unlabeled, with soft crossed out" and other.is_disabled("Undo")
}

test "a trial works by key, and each tab can carry on the other's" {
  set_time_limit(120s)
  (tab, other) = (open_game(), open_game())
  cross_out(other, "D2", "hard")
  other.click("Hint")
  click_block(tab, "E1")
  tab.press("3")
  expect supposition(other) == "Supposing E1's vein is hard" and sentences(other).is_empty()
  label(other, "D2", "Soft")
  expect tab.is_disabled("Undo")

  (key, e1, d2) = each(
    ("k", "labeled hard", "labeled soft"),
    ("d", "unlabeled", "unlabeled, with hard crossed out"),
    ("r", "unlabeled, with hard crossed out", "unlabeled, with hard crossed out"),
  )

  tab.press(key)
  expect supposition(other) == "" and other.is_disabled("Undo")
  expect marking(other, "E1") == e1 and marking(other, "D2") == d2
}

test "a tab that's open on the same face follows a link that another opens" {
  set_time_limit(120s)
  one = open_game()
  one.click("Hint")
  other = open_game(address: "/?face=child&puzzle=3")
  expect tally(one) == "0 of 12 veins labeled" and tally(other) == tally(one)
  expect one.count(css(".advice")) == 0
}

// A tab that has missed another's save doesn't save over it.

// Has another tab label a vein of The Child, or of new veins in it, without this one hearing.
fn survives_unheard(tab: BrowserTab, steps: fn()) -> Bool {
  their_seed = each(Face.child.first_seed, 1)
  save_elsewhere(tab, :child, Progress { seed: their_seed, labels: [:hard] }, is_heard: false)
  steps()
  kept = saved_in(tab).progress_on(:child)
  kept.seed == their_seed
    and kept.labels.first() == some(some(Rock.hard))
    and tab.browser_messages().is_empty()
}

test "no key erases a label that its tab hasn't seen" {
  set_time_limit(120s)
  tab = game_under_way()
  command = each(commands.all)

  if command.id is :end_trial(_) { tab.click("Suppose hard") }
  expect survives_unheard(tab, () => tab.press(command.keys.replace("mod", "ctrl")))
}

test "beginning again erases no label that its tab hasn't seen" {
  set_time_limit(120s)
  tab = open_game()
  tab.click("Faces")
  expect survives_unheard(tab, () => tab.click(each("Start over", "Lay new veins")))
}

test "going back to the first puzzle erases no label that its tab hasn't seen" {
  set_time_limit(120s)
  tab = open_puzzle(:child, 1)
  tab.click("Faces")
  expect survives_unheard(tab, () => tab.click("First puzzle"))
}

test "leaving a solved face erases no label that its tab hasn't seen" {
  set_time_limit(120s)
  tab = open_solved_child()
  expect survives_unheard(tab, () => {
    way_out = each("New veins", "On to The Shepherd")
    tab.click(way_out)
    if way_out == "New veins" { tab.click("Erase") }
  })
}

test "a press that finds its tab out of date catches up, and play goes on from there" {
  tab = game_under_way()
  save_elsewhere(tab, :child, Progress { seed: 20, labels: [:medium, :soft] }, is_heard: false)
  tab.click("Hint")
  expect tally(tab) == "2 of 11 veins labeled" and tab.count(css(".advice")) == 0
  expect tab.is_disabled("Undo") and tab.is_disabled("Redo")
  label(tab, "D2", "Soft")
  expect tally(tab) == "3 of 11 veins labeled"
}

test "a tab that slept through another's labels doesn't save over them" {
  tab = open_game()
  save_elsewhere(tab, :child, Progress { seed: 20, labels: [:medium] }, is_heard: false)
  tab.click("Hint")
  tab.reload()
  expect tally(tab) == "1 of 11 veins labeled"
}

test "a link erases no label that its tab hasn't seen, and asks again if it has to" {
  set_time_limit(120s)
  tab = open_game()
  label(tab, "D2", "Soft")
  follow(tab, "/?face=child&puzzle=3")
  theirs = Progress { seed: each(20, 3), labels: [:hard] }
  save_elsewhere(tab, :child, theirs, is_heard: false)
  tab.click("Erase")
  expect saved_in(tab).progress_on(:child) == theirs
  expect tab.is_visible("Erase") == (theirs.seed == 20)
}

// A yes counts only for what it was asked about.

test "a yes erases just when the puzzle and the work are those that it was asked about" {
  set_time_limit(120s)
  tab = asked_by(each("a link", "Start over", "First puzzle", "Lay new veins", "New veins"))
  own = saved_in(tab).progress_on(:child)
  (theirs, is_same) = each(
    (Progress { ..own, hinted: [1], checks: 3 }, true),
    (Progress { ..own, labels: [:hard] }, false),
    (Progress { ..own, labels: [:soft], crosses: [:hard] }, false),
    (Progress { ..own, labels: [:soft], trial: trial_at(:child, "E1", :soft) }, false),
    (Progress { ..own, seed: 0 }, false),
    (Progress { seed: 3, checks: 1 }, false),
  )

  save_elsewhere(tab, :child, theirs)
  tab.click("Erase")
  after = saved_in(tab).progress_on(:child)
  expect after == (if is_same { Progress { seed: after.seed } } else { theirs })
}

test "a yes still counts if another tab has only saved the same labels in full" {
  tab = asked_by("Start over")
  own = saved_in(tab).progress_on(:child)
  save_elsewhere(tab, :child, Progress { ..own, labels: own.labels + [none] })
  tab.click("Erase")
  expect saved_in(tab).progress_on(:child) == Progress { seed: own.seed }
}

test "a yes to Start over erases nothing once another tab has labeled one more vein" {
  set_time_limit(120s)
  (one, other) = (open_game(), open_game())
  label(one, "C3", "Hard")
  one.click("Faces")
  one.click("Start over")
  label(other, "E1", "Soft")
  one.click("Erase")
  expect tally(one) == "2 of 11 veins labeled" and tally(other) == tally(one)
  expect one.is_visible("Nothing was erased, since another tab has changed this face.")

  one.click("Faces")
  one.click("Start over")
  one.click("Erase")
  expect tally(one) == "0 of 11 veins labeled" and tally(other) == tally(one)
}

test "a yes to a link keeps the work that another tab has since done on the link's puzzle" {
  set_time_limit(120s)
  (one, other) = (asked_by("a link", seed: 20), open_game(address: "/?face=child&puzzle=3"))
  other.click("Erase")
  for block in ["E1", "C3", "E9", "D11", "B6"] { label(other, block, "Soft") }
  one.click("Erase")
  for tab in [one, other] {
    expect tally(tab) == "5 of 12 veins labeled" and puzzle_named(tab) == "The Child, no. 3"
    tab.reload()
    expect tally(tab) == "5 of 12 veins labeled" and puzzle_named(tab) == "The Child, no. 3"
  }
}

test "a link asks afresh about a puzzle that another tab has since begun" {
  set_time_limit(120s)
  (one, other) = (asked_by("a link", seed: 20), open_game(address: "/?face=child&puzzle=0"))
  other.click("Erase")
  label(other, "E1", "Soft")

  // The second click of a double one is no answer to the new question.
  if each(true, false) { one.click("Erase") } else { one.double_click("Erase") }
  expect tally(other) == "1 of 11 veins labeled" and puzzle_named(other) == "The Child, no. 0"
  expect one.is_visible("The link opens no. 3 in place of no. 0, which you've begun.")
  one.click("Erase")
  expect tally(other) == "0 of 12 veins labeled" and puzzle_named(one) == "The Child, no. 3"
}

// Undo, advice and the film are a tab's own.

// All that a tab shows of its own play, none of which is saved.
fn own_play(tab: BrowserTab) -> (Bool, Bool, List<Text>) {
  (tab.is_enabled("Undo"), tab.is_enabled("Redo"), tab.texts(css(".advice h3, .reading strong")))
}

test "a tab keeps its Undo, hint and winter unless another changes the puzzle or its work" {
  set_time_limit(120s)
  tab = game_under_way()
  tab.click("Hint")
  tab.click("Outline of winter 3")
  before = own_play(tab)
  expect before == (true, true, ["Winter 3", "The vein through I3 is soft"])

  own = saved_in(tab).progress_on(:child)
  (changed, theirs, is_stale) = each(
    (Face.queen, Progress { seed: 2, labels: [:soft] }, false),
    (Face.child, Progress { ..own, hinted: [0, 1], checks: 3 }, false),
    (Face.child, Progress { ..own, labels: [:medium] }, true),
    (Face.child, Progress { ..own, crosses: [:soft] }, true),
    (Face.child, Progress { ..own, trial: trial_at(:child, "D2", :soft) }, true),
    (Face.child, Progress { ..own, seed: 1 }, true),
  )

  save_elsewhere(tab, changed, theirs)
  expect own_play(tab) == (if is_stale { (false, false, ["As carved"]) } else { before })
}

test "an open Why lasts just as long as its hint, whatever another tab saves" {
  set_time_limit(120s)
  tab = open_game()
  click_block(tab, "F12")
  tab.click("Hint")
  tab.click("Why? F11 falls in 3")
  own = saved_in(tab).progress_on(:child)
  save_elsewhere(tab, :child, Progress { ..own, checks: 1 })
  expect tab.count(css(".answer")) == 1

  save_elsewhere(tab, :child, each(Progress { ..own, labels: [:medium] }, Progress { seed: 1 }))
  expect tab.count(css(".advice")) == 0 and tab.browser_messages().is_empty()
  tab.click("Hint")
  expect tab.count(css(".advice")) == 1 and tab.count(css(".answer")) == 0
}

test "starting over clears another tab's Undo, even if its labels had all been taken off" {
  (tab, other) = (open_game(), open_game())
  label(tab, "E1", "Medium")
  tab.click("Medium")
  expect tab.is_enabled("Undo")
  for step in ["Faces", "Start over"] { other.click(step) }
  expect tab.is_disabled("Undo")
}

test "a move keeps its Undo when its save comes upon a Solved mark that the tab hadn't heard of" {
  tab = game_under_way()
  marked = FaceSave { ..saved_in(tab).of(:child), was_solved: true }
  tab.store(:local, "stone-face/child", json.encode(marked), is_heard: false)
  tab.click("Hard")
  expect tally(tab) == "2 of 11 veins labeled" and tab.is_enabled("Undo")
  expect saved_in(tab).of(:child).was_solved
}

test "a hint goes away when another tab changes the labels under it" {
  (one, other) = (open_game(), open_game())
  one.click("Hint")
  expect not sentences(one).is_empty()
  label(other, "D2", "Soft")
  expect tally(one) == "1 of 11 veins labeled" and sentences(one).is_empty()
}

test "opening another face in a second tab leaves the first tab its Undo" {
  (one, other) = (open_game(), open_game())
  label(one, "E1", "Medium")
  go_to_face(other, "The Queen")
  expect one.is_enabled("Undo")
}

// The face last played is the same for every tab.

test "the face last played is the last to be chosen, opened by a link, or worked on, in any tab" {
  set_time_limit(120s)
  (clicks, is_play) = each<(List<Text>, Bool)>(
    (["Faces", css(".portrait strong", text: "The Child")], true),
    (["Hard"], true),
    (["Cross out hard"], true),
    (["Suppose hard"], true),
    (["Keep"], true),
    (["Undo"], true),
    (["Redo"], true),
    (["Faces", "Start over", "Erase"], true),
    (["Faces", "Lay new veins", "Erase"], true),
    (["Faces", "Start over", "Cancel"], false),
    (["Hint"], false),
    (["Check"], false),
    (["Outline of winter 3"], false),
  )

  tab = game_under_way()
  if clicks[0] == "Keep" { tab.click("Suppose hard") }
  other = open_game(address: "/?face=wolf&puzzle=41")
  expect title(tab) == "The Child"
  for target in clicks { tab.click(target) }
  expect title(other) == "The Wolf"
  other.reload()
  expect title(other) == (if is_play { "The Child" } else { "The Wolf" })
}

test "declining a link goes back to the face last played, even if that was since it asked" {
  set_time_limit(120s)
  tab = asked_by("a link")
  if each(true, false) {
    go_to_face(open_game(), "The Queen")
  } else {
    tab.store(:local, "stone-face/last-played", `"queen"`, is_heard: false)
  }

  expect title(tab) == "The Child"
  tab.click("Cancel")
  expect title(tab) == "The Queen" and saved_in(tab).last_face == :queen
}

test "a label makes its face the last played, even if its tab slept through another's play" {
  tab = game_under_way()
  tab.store(:local, "stone-face/last-played", `"wolf"`, is_heard: false)
  tab.click("Hard")
  tab.reload()
  expect title(tab) == "The Child"
}

test "a reload shows the face that was labeled last, and not one that a link opened before that" {
  set_time_limit(120s)
  (tab, other) = (open_game(), open_game(address: "/?face=wolf&puzzle=41"))
  label(tab, "C3", "Hard")
  label(tab, "E1", "Medium")
  tab.reload()
  expect title(tab) == "The Child" and tally(tab) == "2 of 11 veins labeled"
  expect puzzle_named(other) == "The Wolf, no. 41"
}

// Tabs that save at the same moment. Each plays in a browser of its own, so that it can't see what
// the others write, and then their writes land.

test "links that are opened together each open their own puzzle" {
  set_time_limit(120s)
  tabs = ["wolf&puzzle=41", "queen&puzzle=7", "giant&puzzle=3"].map(
    query => open_game(address: "/?face={query}", browser: query)
  )
  writes = tabs.flat_map(tab => contents(tab))
  for tab in tabs { land(tab, writes) }
  names: List<Text> = ["The Wolf, no. 41", "The Queen, no. 7", "The Giant, no. 3"]
  expect tabs.map(tab => puzzle_named(tab)) == names

  later = open_game(browser: "wolf&puzzle=41")
  for name in names {
    go_to_face(later, name.cut(',').0)
    expect puzzle_named(later) == name
  }
}

test "a label outlasts a link to another face that opens behind it" {
  set_time_limit(120s)
  tab = open_game()
  click_block(tab, "C3")
  tab.press("h")
  land(tab, contents(open_game(address: "/?face=giant&puzzle=3", browser: "behind")))
  expect tally(tab) == "1 of 11 veins labeled"
  go_to_face(tab, "The Giant")
  expect puzzle_named(tab) == "The Giant, no. 3"
}

// The Shepherd with one vein left to label, which is the one that the down arrow chooses.
fn nearly_solved(browser: Str) -> BrowserTab {
  labels = right_labels(first_puzzle(:shepherd), left_out: ["G1"])
  tab = open_first(:shepherd, labels: labels, browser: browser)
  tab.press("down")
  tab
}

test "whatever a tab saves, it leaves another face's puzzle, work and Solved mark alone" {
  set_time_limit(120s)
  (mine, theirs) = (nearly_solved("mine"), nearly_solved("theirs"))
  before = contents(theirs)
  match each("label", "cross", "trial", "hint", "check", "solve", "erase", "link", "choose") {
    "label" => theirs.press("s")
    "cross" => theirs.press("shift+s")
    "trial" => theirs.press("1")
    "hint" => theirs.click("Hint")
    "check" => theirs.click("Check")
    "solve" => take_hint(theirs)
    "erase" => {
      for step in ["Faces", "Lay new veins", "Erase"] { theirs.click(step) }
    }
    "link" => theirs.visit("/?face=wolf&puzzle=41")
    else => go_to_face(theirs, "The Queen")
  }

  writes = contents(theirs).filter(it => not before.has(it))
  expect not writes.is_empty()

  go_to_face(mine, "The Child")
  solve_child(mine)
  mine.visit("/?face=child&puzzle=3")
  mine.click("Erase")
  label(mine, "E1", "Soft")
  land(mine, writes)
  expect puzzle_named(mine) == "The Child, no. 3" and tally(mine) == "1 of 12 veins labeled"
  expect standings(mine)[0] == "A first look · Solved"
}

test "all six faces can be begun at the same moment" {
  set_time_limit(120s)
  writes = Face.all.flat_map(face => {
    tab = open_game(address: "/?face={face.name}&puzzle={100 + Int(face)}", browser: face.name)
    take_hint(tab)
    contents(tab)
  })

  tab = open_game()
  land(tab, writes)
  expect standings(tab) == Face.all.map(face => "{face.grade} · Begun")
  for face in Face.all {
    go_to_face(tab, face.title)
    expect puzzle_named(tab) == "{face.title}, no. {100 + Int(face)}"
  }
}
