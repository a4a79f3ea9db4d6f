// Crossing out a rock, on the page.
import test_tabs { BrowserTab, css }
import ./player {
  chart_rows, click_block, cross_out, go_to_face, label, marking, open_game, open_puzzle, saved_in,
  sentences, tally,
}
import ./rules/faces { Face }
import ./saving { Progress }

with test_tabs

fn open_queen() -> BrowserTab { open_puzzle(:queen, Face.queen.first_seed) }

fn notes_on(tab: BrowserTab, block: Str, face: Face = :child) -> List<Text> {
  click_block(tab, block, face: face)
  tab.texts(css(".bar small"))
}

test "a cross narrows a neighbor's chart, and isn't tallied" {
  set_time_limit(120s)
  tab = open_queen()
  expect notes_on(tab, "E4", face: :queen).has("F4 falls in 5–9")
  cross_out(tab, "F4", "soft", face: :queen)
  expect tab.attribute("Cross out soft", "aria-pressed") == "true"
  expect notes_on(tab, "E4", face: :queen).has("F4 falls in 7–9")
  expect tally(tab) == "0 of 20 veins labeled"
  cross_out(tab, "F4", "soft", face: :queen)
  expect notes_on(tab, "E4", face: :queen).has("F4 falls in 5–9")
}

test "a cross narrows the slider's doubt" {
  tab = open_game()
  tab.type("Winter", "1")
  expect tab.texts(css(".reading small")) == ["72 to 78 blocks"]
  cross_out(tab, "E1", "soft")
  expect tab.texts(css(".reading small")) == ["73 to 78 blocks"]
}

test "a second cross labels the vein, and the first stays until its rock is labeled" {
  set_time_limit(120s)
  tab = open_queen()
  cross_out(tab, "F4", "soft", face: :queen)
  tab.click("Cross out hard")
  expect marking(tab, "F4", face: :queen) == "labeled medium"
  expect tally(tab) == "1 of 20 veins labeled" and tab.is_disabled("Cross out soft")
  tab.click("Medium")
  expect marking(tab, "F4", face: :queen) == "unlabeled, with soft crossed out"
  tab.click("Soft")
  tab.click("Soft")
  expect marking(tab, "F4", face: :queen) == "unlabeled"
}

test "Check names a wrong cross, and a hint puts it right before anything else" {
  set_time_limit(120s)
  tab = open_game()
  cross_out(tab, "F5", "hard")
  tab.click("Check")
  expect sentences(tab) == [
    "A label or cross is wrong",
    "With hard crossed out, even if it's medium, F5 would be gone by winter 4, when its wear reaches 4.",
    "But F5 fell in winter 6.",
  ]

  tab.press("escape")
  tab.click("Hint")
  expect sentences(tab)[0] == "The vein through F5 is hard"
  expect tab.texts(css(".verdict")) == ["You've crossed out hard there, and that cross is wrong."]
  tab.click("Label it hard")
  tab.press("backspace")
  expect marking(tab, "F5") == "unlabeled"
}

test "a check's Why names the cross that it relies on" {
  set_time_limit(120s)
  tab = open_game()
  label(tab, "E9", "Soft")
  tab.click("Check")
  expect sentences(tab) == ["Nothing clashes so far"]
  cross_out(tab, "D9", "hard")
  tab.click("Check")
  expect sentences(tab)[1].starts_with("Being soft, E9 would be gone by winter 6,")
  [note] = tab.texts(css(".bar:has(.why) small")) else panic("just one bar offers Why")
  expect note.starts_with("D9 ")
  tab.click("Why? {note}")
  expect tab.texts(css(".answer > p")) == [
    "With hard crossed out, even if it's medium, D9 is gone by winter 4, as its wear reaches 4 by then.",
  ]
  expect chart_rows(tab, chart: ".answer .ledger").last() == "Wear, at least: 1 2 3 4"
}

// A hint on F12's vein, with a Why open on F11.
fn hint_on_f12(tab: BrowserTab) -> List<Text> {
  click_block(tab, "F12")
  tab.click("Hint")
  tab.click("Why? F11 falls in 3")
  tab.texts(css(".advice :is(h3, h4, p:not(.verdict), .ledger)"))
}

test "a hint and its Why set every cross aside, and don't blame a right one" {
  set_time_limit(120s)
  tab = open_game()
  plain = hint_on_f12(tab)
  rock = each("soft", "hard")
  cross_out(tab, "F12", rock)
  cross_out(tab, "E10", "hard")
  expect hint_on_f12(tab) == plain
  expect tab.count(css(".verdict")) == (if rock == "soft" { 1 } else { 0 })
}

test "crossing out medium narrows nothing, but begins the face" {
  set_time_limit(120s)
  tab = open_game()
  blocks = ["C3", "D3", "C4", "D4", "C7"]
  before = blocks.map(block => notes_on(tab, block))
  cross_out(tab, "C3", "medium")
  expect blocks.map(block => notes_on(tab, block)) == before
  tab.click("Check")
  expect sentences(tab) == ["Nothing clashes so far"]

  tab.click("Faces")
  expect tab.texts(css(".portrait small"))[0] == "A first look · Begun"
  tab.click("Start over")
  expect tab.is_visible("Erase your labels and crosses on The Child?")
  tab.click("Erase")
  expect marking(tab, "C3") == "unlabeled"
  expect saved_in(tab).progress_on(:child) == Progress { seed: 20 }
}

test "a cross works by key, is one step of Undo, and is saved and shared" {
  set_time_limit(120s)
  (tab, other) = (open_game(), open_game())
  label(other, "D2", "Soft")
  click_block(tab, "G7")
  tab.press("shift+h")
  expect tab.is_disabled("Cross out hard") and tab.is_disabled("Undo")

  click_block(tab, "C3")
  tab.press("shift+s")
  tab.press("shift+m")
  expect marking(tab, "C3") == "labeled hard"
  tab.click("Undo")
  tab.click("Undo")
  expect marking(tab, "C3") == "unlabeled" and tab.is_disabled("Undo")
  tab.click("Redo")
  go_to_face(tab, "The Queen")
  go_to_face(tab, "The Child")
  tab.reload()
  expect marking(tab, "C3") == "unlabeled, with soft crossed out"
  expect marking(other, "C3") == "unlabeled, with soft crossed out" and other.is_disabled("Undo")
}

test "a save from before there were crosses loads as it did" {
  tab = open_game()
  tab.store(
    :local,
    "stone-face",
    `{"last_face":"child","progress":{"child":{"seed":20,"labels":["medium",null],"hinted":[0],"checks":2}},"solved":[]}`,
  )
  tab.reload()
  expect tally(tab) == "1 of 11 veins labeled" and marking(tab, "E1") == "labeled medium"
  cross_out(tab, "C3", "soft")
  expect saved_in(tab).progress_on(:child).checks == 2
}
