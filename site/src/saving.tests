// Tabs that save at the same moment. Each plays in a browser of its own, so that it can't see what
// the others write, and then all their writes land in every one.
import test_tabs { BrowserTab, css, wait }
import ./player {
  click_block, go_to_face, label, open_game, open_puzzle, puzzle_named, solve_child, tally,
}
import ./rules/puzzle { Puzzle }

with test_tabs

data Write { key: Text, text: Text? }

fn contents(tab: BrowserTab) -> List<Write> {
  tab.stored_keys(:local).map(key => Write { key, text: tab.stored(:local, key) })
}

fn land(tab: BrowserTab, writes: [Write]) {
  for write in writes { tab.store(:local, write.key, write.text) }
  wait(100ms)
}

test "links that are opened together each open their own puzzle" {
  set_time_limit(120s)
  tabs = ["wolf&puzzle=41", "queen&puzzle=7", "giant&puzzle=3"].map(
    query => open_game(address: "/?face={query}", browser: query)
  )
  writes = tabs.flat_map(tab => contents(tab))
  for tab in tabs { land(tab, writes) }
  names: List<Text> = ["The Wolf, no. 41", "The Queen, no. 7", "The Giant, no. 3"]
  expect tabs.map(tab => puzzle_named(tab)) == names

  later = open_game(browser: "wolf&puzzle=41")
  for name in names {
    go_to_face(later, name.cut(',').0)
    expect puzzle_named(later) == name
  }
}

test "a label outlasts a link to another face that opens behind it" {
  set_time_limit(120s)
  tab = open_game()
  click_block(tab, "C3")
  tab.press("h")
  land(tab, contents(open_game(address: "/?face=giant&puzzle=3", browser: "behind")))
  expect tally(tab) == "1 of 11 veins labeled"
  go_to_face(tab, "The Giant")
  expect puzzle_named(tab) == "The Giant, no. 3"
}

// The Shepherd with one vein left to label, which is the one that the down arrow chooses.
fn nearly_solved(browser: Str) -> BrowserTab {
  answer = Puzzle.make(Face.shepherd.recipe(), Face.shepherd.first_seed).answer
  var labels = answer.rocks.map(it => some(it))
  labels[0] = none
  tab = open_puzzle(:shepherd, Face.shepherd.first_seed, labels: labels, browser: browser)
  tab.press("down")
  tab
}

fn standings(tab: BrowserTab) -> List<Text> {
  tab.click("Faces")
  shown = tab.texts(css(".portrait small"))
  tab.click("Close")
  shown
}

test "whatever a tab saves, it leaves another face's puzzle, work and Solved mark alone" {
  set_time_limit(120s)
  (mine, theirs) = (nearly_solved("mine"), nearly_solved("theirs"))
  before = contents(theirs)
  match each("label", "cross", "trial", "hint", "check", "solve", "erase", "link", "choose") {
    "label" => theirs.press("s")
    "cross" => theirs.press("shift+s")
    "trial" => theirs.press("1")
    "hint" => theirs.click("Hint")
    "check" => theirs.click("Check")
    "solve" => {
      for step in ["Hint", css(".advice > button")] { theirs.click(step) }
    }
    "erase" => {
      for step in ["Faces", "Lay new veins", "Erase"] { theirs.click(step) }
    }
    "link" => theirs.visit("/?face=wolf&puzzle=41")
    else => go_to_face(theirs, "The Queen")
  }

  writes = contents(theirs).filter(it => not before.has(it))
  expect not writes.is_empty()

  go_to_face(mine, "The Child")
  solve_child(mine)
  mine.visit("/?face=child&puzzle=3")
  mine.click("Erase")
  label(mine, "E1", "Soft")
  land(mine, writes)
  expect puzzle_named(mine) == "The Child, no. 3" and tally(mine) == "1 of 12 veins labeled"
  expect standings(mine)[0] == "A first look · Solved"
}

test "all six faces can be begun at the same moment" {
  set_time_limit(120s)
  writes = Face.all.flat_map(face => {
    tab = open_game(address: "/?face={face.name}&puzzle={100 + Int(face)}", browser: face.name)
    for step in ["Hint", css(".advice > button")] { tab.click(step) }
    contents(tab)
  })

  tab = open_game()
  land(tab, writes)
  expect standings(tab) == Face.all.map(face => "{face.grade} · Begun")
  for face in Face.all {
    go_to_face(tab, face.title)
    expect puzzle_named(tab) == "{face.title}, no. {100 + Int(face)}"
  }
}
