// Tabs that save at the same moment, and saves from earlier versions. Each racing tab plays in a
// browser of its own, so that it can't see what the others write, and then their writes land.
import test_tabs { BrowserTab, css, open_blank_tab, wait }
import ./player {
  click_block, go_to_face, label, marking, open_first, open_game, puzzle_named, solve_child,
  take_hint, tally, title,
}
import ./rules/samples { first_puzzle, right_labels }

with test_tabs

data Write { key: Text, text: Text? }

fn contents(tab: BrowserTab) -> List<Write> {
  tab.stored_keys(:local).map(key => Write { key, text: tab.stored(:local, key) })
}

fn land(tab: BrowserTab, writes: [Write]) {
  for write in writes { tab.store(:local, write.key, write.text) }
  wait(100ms)
}

test "links that are opened together each open their own puzzle" {
  set_time_limit(120s)
  tabs = ["wolf&puzzle=41", "queen&puzzle=7", "giant&puzzle=3"].map(
    query => open_game(address: "/?face={query}", browser: query)
  )
  writes = tabs.flat_map(tab => contents(tab))
  for tab in tabs { land(tab, writes) }
  names: List<Text> = ["The Wolf, no. 41", "The Queen, no. 7", "The Giant, no. 3"]
  expect tabs.map(tab => puzzle_named(tab)) == names

  later = open_game(browser: "wolf&puzzle=41")
  for name in names {
    go_to_face(later, name.cut(',').0)
    expect puzzle_named(later) == name
  }
}

test "a label outlasts a link to another face that opens behind it" {
  set_time_limit(120s)
  tab = open_game()
  click_block(tab, "C3")
  tab.press("h")
  land(tab, contents(open_game(address: "/?face=giant&puzzle=3", browser: "behind")))
  expect tally(tab) == "1 of 11 veins labeled"
  go_to_face(tab, "The Giant")
  expect puzzle_named(tab) == "The Giant, no. 3"
}

// The Shepherd with one vein left to label, which is the one that the down arrow chooses.
fn nearly_solved(browser: Str) -> BrowserTab {
  labels = right_labels(first_puzzle(:shepherd), left_out: ["G1"])
  tab = open_first(:shepherd, labels: labels, browser: browser)
  tab.press("down")
  tab
}

fn standings(tab: BrowserTab) -> List<Text> {
  tab.click("Faces")
  shown = tab.texts(css(".portrait small"))
  tab.click("Close")
  shown
}

test "whatever a tab saves, it leaves another face's puzzle, work and Solved mark alone" {
  set_time_limit(120s)
  (mine, theirs) = (nearly_solved("mine"), nearly_solved("theirs"))
  before = contents(theirs)
  match each("label", "cross", "trial", "hint", "check", "solve", "erase", "link", "choose") {
    "label" => theirs.press("s")
    "cross" => theirs.press("shift+s")
    "trial" => theirs.press("1")
    "hint" => theirs.click("Hint")
    "check" => theirs.click("Check")
    "solve" => take_hint(theirs)
    "erase" => {
      for step in ["Faces", "Lay new veins", "Erase"] { theirs.click(step) }
    }
    "link" => theirs.visit("/?face=wolf&puzzle=41")
    else => go_to_face(theirs, "The Queen")
  }

  writes = contents(theirs).filter(it => not before.has(it))
  expect not writes.is_empty()

  go_to_face(mine, "The Child")
  solve_child(mine)
  mine.visit("/?face=child&puzzle=3")
  mine.click("Erase")
  label(mine, "E1", "Soft")
  land(mine, writes)
  expect puzzle_named(mine) == "The Child, no. 3" and tally(mine) == "1 of 12 veins labeled"
  expect standings(mine)[0] == "A first look · Solved"
}

test "all six faces can be begun at the same moment" {
  set_time_limit(120s)
  writes = Face.all.flat_map(face => {
    tab = open_game(address: "/?face={face.name}&puzzle={100 + Int(face)}", browser: face.name)
    take_hint(tab)
    contents(tab)
  })

  tab = open_game()
  land(tab, writes)
  expect standings(tab) == Face.all.map(face => "{face.grade} · Begun")
  for face in Face.all {
    go_to_face(tab, face.title)
    expect puzzle_named(tab) == "{face.title}, no. {100 + Int(face)}"
  }
}

// The page wrote this when it kept every face under one key. The Child is solved, and The Queen has
// a label, a cross and an open trial.
const old_save: [u8] = embed "old-save.json"

fn open_old_save(address: Str, browser: Str = "tab") -> BrowserTab {
  tab = open_blank_tab(browser: browser)
  tab.store(:local, "stone-face", old_save.utf8())
  tab.visit(address)
  wait(100ms)
  tab
}

test "an old save opens with everything in it, and play goes on from there" {
  set_time_limit(120s)
  tab = open_old_save("/")
  expect title(tab) == "The Queen" and tally(tab) == "2 of 20 veins labeled"
  expect ["E1", "F4", "E11"].map(block => marking(tab, block, face: :queen))
    == ["labeled hard", "unlabeled, with soft crossed out", "supposed soft"]
  tab.click("Drop")
  tab.reload()
  expect ["E1", "F4", "E11"].map(block => marking(tab, block, face: :queen))
    == ["labeled hard", "unlabeled, with soft crossed out", "unlabeled"]

  go_to_face(tab, "The Child")
  expect tab.has_text(css(".solved"), "with 1 hint and 2 checks.")
  for step in ["New veins", "Erase"] { tab.click(step) }
  tab.reload()
  expect title(tab) == "The Child" and tally(tab).starts_with("0 of")
  expect standings(tab)[..3] == ["A first look · Solved", "Gentle · Not begun", "Steady · Begun"]
}

test "two tabs that open an old save together don't undo each other" {
  set_time_limit(120s)
  tab = open_old_save("/")
  tab.click("Drop")
  land(tab, contents(open_old_save("/?face=wolf&puzzle=41", browser: "behind")))
  expect tally(tab) == "1 of 20 veins labeled" and standings(tab)[0] == "A first look · Solved"
}

test "a tab follows an earlier version's saves of a face, until it has saved that face itself" {
  set_time_limit(120s)
  tab = open_game()
  tab.store(:local, "stone-face", old_save.utf8())
  expect title(tab) == "The Child" and tally(tab) == "11 of 11 veins labeled"
  for step in ["New veins", "Erase"] { tab.click(step) }
  tab.store(:local, "stone-face", `{"progress":{"child":{"seed":20,"labels":["soft"]}}}`)
  expect tally(tab).starts_with("0 of")
}
