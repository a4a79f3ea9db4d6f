// What's saved and what comes back, from this version of the page or an earlier one. What tabs do
// about one another's saves is in tabs.tests.
import test_tabs { BrowserTab, css, open_blank_tab, wait }
import ./player {
  click_block, contents, cross_out, follow, go_to_face, label, land, marking, open_game, rock_drawn,
  saved_in, standings, suppose, supposition, tally, title,
}

with test_tabs

test "labels can be undone and redone, and outlast a reload" {
  tab = open_game()
  label(tab, "E1", "Soft")
  tab.click("Hard")
  tab.click("Undo")
  expect rock_drawn(tab, "G1") == "Soft"
  tab.click("Redo")
  expect tab.is_disabled("Redo")
  tab.reload()
  expect rock_drawn(tab, "G1") == "Hard" and tab.is_disabled("Undo")
}

test "each face keeps its own labels, and the last one opens again" {
  tab = open_game()
  label(tab, "E1", "Medium")
  go_to_face(tab, "The Queen")
  expect title(tab) == "The Queen"
    and tally(tab) == "0 of 20 veins labeled"
    and tab.is_disabled("Undo")
  tab.reload()
  expect title(tab) == "The Queen"
  go_to_face(tab, "The Child")
  expect tally(tab) == "1 of 11 veins labeled"
}

fn markings(tab: BrowserTab) -> List<Text> {
  ["E1", "C3", "D2", "E9"].map(block => marking(tab, block))
}

test "a trial outlasts a visit and a reload, and Drop puts back what Keep would leave" {
  set_time_limit(120s)
  tab = open_game()
  label(tab, "C3", "Hard")
  cross_out(tab, "E9", "soft")
  suppose(tab, "E1", "medium")
  label(tab, "C3", "Soft")
  label(tab, "D2", "Soft")
  cross_out(tab, "E9", "hard")
  click_block(tab, "I1")
  expect tab.is_disabled("Suppose soft") and tab.is_enabled("Cross out soft")
  click_block(tab, "E1")
  tab.press("backspace")
  expect tab.is_disabled("Medium") and tally(tab) == "4 of 11 veins labeled"

  go_to_face(tab, "The Queen")
  expect supposition(tab) == "" and tab.is_enabled("Hint")
  go_to_face(tab, "The Child")
  tab.reload()
  expect supposition(tab) == "Supposing E1's vein is medium"
  expect markings(tab) == ["supposed medium", "labeled soft", "labeled soft", "labeled medium"]

  tab.click("Drop")
  expect markings(tab)
    == ["unlabeled", "labeled hard", "unlabeled", "unlabeled, with soft crossed out"]
  expect tally(tab) == "1 of 11 veins labeled"
  tab.click("Undo")
  tab.click("Keep")
  expect markings(tab) == ["labeled medium", "labeled soft", "labeled soft", "labeled medium"]
  expect tally(tab) == "4 of 11 veins labeled" and supposition(tab) == ""
}

test "the game can be played when nothing can be saved" {
  tab = open_game()
  tab.set_storage_full(true)
  label(tab, "E1", "Medium")
  label(tab, "D2", "Soft")
  expect tally(tab) == "2 of 11 veins labeled"
}

test "a link opens when nothing can be saved" {
  set_time_limit(120s)
  tab = open_game()
  if each(true, false) { go_to_face(tab, "The Queen") }
  tab.set_storage_full(true)
  follow(tab, "/?face=wolf&puzzle=41")
  expect title(tab) == "The Wolf" and tally(tab) == "0 of 21 veins labeled"
  expect saved_in(tab).progress_on(:wolf).seed == 5
}

test "a damaged save starts a fresh game" {
  tab = open_game()
  key = each("stone-face", "stone-face/child", "stone-face/last-played")
  tab.store(:local, key, `{"last_face": "sphinx"`)
  tab.reload()
  expect tab.texts(css(".heading h2")) == ["The Child"] and tally(tab) == "0 of 11 veins labeled"
}

// Saves from earlier versions of the page, from the oldest on.

test "a save from before there were crosses loads as it did" {
  tab = open_game()
  tab.store(
    :local,
    "stone-face",
    `{"last_face":"child","progress":{"child":{"seed":20,"labels":["medium",null],"hinted":[0],"checks":2}},"solved":[]}`,
  )
  tab.reload()
  expect tally(tab) == "1 of 11 veins labeled" and marking(tab, "E1") == "labeled medium"
  cross_out(tab, "C3", "soft")
  expect saved_in(tab).progress_on(:child).checks == 2
}

// The page wrote this when it kept every face under one key. The Child is solved, and The Queen has
// a label, a cross and an open trial.
const old_save: [u8] = embed "old-save.json"

fn open_old_save(address: Str, browser: Str = "tab") -> BrowserTab {
  tab = open_blank_tab(browser: browser)
  tab.store(:local, "stone-face", old_save.utf8())
  tab.visit(address)
  wait(100ms)
  tab
}

test "an old save opens with everything in it, and play goes on from there" {
  set_time_limit(120s)
  tab = open_old_save("/")
  expect title(tab) == "The Queen" and tally(tab) == "2 of 20 veins labeled"
  expect ["E1", "F4", "E11"].map(block => marking(tab, block, face: :queen))
    == ["labeled hard", "unlabeled, with soft crossed out", "supposed soft"]
  tab.click("Drop")
  tab.reload()
  expect ["E1", "F4", "E11"].map(block => marking(tab, block, face: :queen))
    == ["labeled hard", "unlabeled, with soft crossed out", "unlabeled"]

  go_to_face(tab, "The Child")
  expect tab.has_text(css(".solved"), "with 1 hint and 2 checks.")
  for step in ["New veins", "Erase"] { tab.click(step) }
  tab.reload()
  expect title(tab) == "The Child" and tally(tab).starts_with("0 of")
  expect standings(tab)[..3] == ["A first look · Solved", "Gentle · Not begun", "Steady · Begun"]
}

test "two tabs that open an old save together don't undo each other" {
  set_time_limit(120s)
  tab = open_old_save("/")
  tab.click("Drop")
  land(tab, contents(open_old_save("/?face=wolf&puzzle=41", browser: "behind")))
  expect tally(tab) == "1 of 20 veins labeled" and standings(tab)[0] == "A first look · Solved"
}

test "a tab follows an earlier version's saves of a face, until it has saved that face itself" {
  set_time_limit(120s)
  tab = open_game()
  tab.store(:local, "stone-face", old_save.utf8())
  expect title(tab) == "The Child" and tally(tab) == "11 of 11 veins labeled"
  for step in ["New veins", "Erase"] { tab.click(step) }
  tab.store(:local, "stone-face", `{"progress":{"child":{"seed":20,"labels":["soft"]}}}`)
  expect tally(tab).starts_with("0 of")
}
