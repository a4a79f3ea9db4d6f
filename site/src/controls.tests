// Labels, crosses and trials, on the page.
import test_tabs { BrowserTab, css, wait }
import ./player {
  chart_rows, child_answer, click_block, cross_out, label, marking, open_first, open_game,
  open_touch_phone, rock_drawn, saved_in, sentences, suppose, supposition, tally,
}
import ./rules/faces { Face }
import ./saving { Progress }

with test_tabs

test "neither a given vein nor the air can be labeled" {
  tab = open_game()
  click_block(tab, "G7")
  expect tab.is_disabled("Hard")
  tab.press("h")
  expect rock_drawn(tab, "G8") == "Soft" and tab.is_disabled("Undo")

  click_block(tab, "E1")
  expect tab.is_enabled("Hard")
  click_block(tab, "E5")
  expect tab.is_disabled("Hard")
}

fn notes_on(tab: BrowserTab, block: Str, face: Face = :child) -> List<Text> {
  click_block(tab, block, face: face)
  tab.texts(css(".bar small"))
}

test "a cross narrows a neighbor's chart, and isn't tallied" {
  set_time_limit(120s)
  tab = open_first(:queen)
  expect notes_on(tab, "E4", face: :queen).has("F4 falls in 5–9")
  cross_out(tab, "F4", "soft", face: :queen)
  expect tab.attribute("Cross out soft", "aria-pressed") == "true"
  expect notes_on(tab, "E4", face: :queen).has("F4 falls in 7–9")
  expect tally(tab) == "0 of 20 veins labeled"
  cross_out(tab, "F4", "soft", face: :queen)
  expect notes_on(tab, "E4", face: :queen).has("F4 falls in 5–9")
}

test "a cross narrows the slider's doubt" {
  tab = open_game()
  tab.type("Winter", "1")
  expect tab.texts(css(".reading small")) == ["72 to 78 blocks"]
  cross_out(tab, "E1", "soft")
  expect tab.texts(css(".reading small")) == ["73 to 78 blocks"]
}

test "a second cross labels the vein, and the first stays until its rock is labeled" {
  set_time_limit(120s)
  tab = open_first(:queen)
  cross_out(tab, "F4", "soft", face: :queen)
  tab.click("Cross out hard")
  expect marking(tab, "F4", face: :queen) == "labeled medium"
  expect tally(tab) == "1 of 20 veins labeled" and tab.is_disabled("Cross out soft")
  tab.click("Medium")
  expect marking(tab, "F4", face: :queen) == "unlabeled, with soft crossed out"
  tab.click("Soft")
  tab.click("Soft")
  expect marking(tab, "F4", face: :queen) == "unlabeled"
}

test "Check names a wrong cross, and a hint puts it right before anything else" {
  set_time_limit(120s)
  tab = open_game()
  cross_out(tab, "F5", "hard")
  tab.click("Check")
  expect sentences(tab) == [
    "A label or cross is wrong",
    "With hard crossed out, even if it's medium, F5 would be gone by winter 4, when its wear reaches 4.",
    "But F5 fell in winter 6.",
  ]

  tab.press("escape")
  tab.click("Hint")
  expect sentences(tab)[0] == "The vein through F5 is hard"
  expect tab.texts(css(".verdict")) == ["You've crossed out hard there, and that cross is wrong."]
  tab.click("Label it hard")
  tab.press("backspace")
  expect marking(tab, "F5") == "unlabeled"
}

test "a check's Why names the cross that it relies on" {
  set_time_limit(120s)
  tab = open_game()
  label(tab, "E9", "Soft")
  tab.click("Check")
  expect sentences(tab) == ["Nothing clashes so far"]
  cross_out(tab, "D9", "hard")
  tab.click("Check")
  expect sentences(tab)[1].starts_with("Being soft, E9 would be gone by winter 6,")
  [note] = tab.texts(css(".bar:has(.why) small")) else panic("just one bar offers Why")
  expect note.starts_with("D9 ")
  tab.click("Why? {note}")
  expect tab.texts(css(".answer > p")) == [
    "With hard crossed out, even if it's medium, D9 is gone by winter 4, as its wear reaches 4 by then.",
  ]
  expect chart_rows(tab, chart: ".answer .ledger").last() == "Wear, at least: 1 2 3 4"
}

// A hint on F12's vein, with a Why open on F11.
fn hint_on_f12(tab: BrowserTab) -> List<Text> {
  click_block(tab, "F12")
  tab.click("Hint")
  tab.click("Why? F11 falls in 3")
  tab.texts(css(".advice :is(h3, h4, p:not(.verdict), .ledger)"))
}

test "a hint and its Why set every cross aside, and don't blame a right one" {
  set_time_limit(120s)
  tab = open_game()
  plain = hint_on_f12(tab)
  rock = each("soft", "hard")
  cross_out(tab, "F12", rock)
  cross_out(tab, "E10", "hard")
  expect hint_on_f12(tab) == plain
  expect tab.count(css(".verdict")) == (if rock == "soft" { 1 } else { 0 })
}

test "crossing out medium narrows nothing, but begins the face" {
  set_time_limit(120s)
  tab = open_game()
  blocks = ["C3", "D3", "C4", "D4", "C7"]
  before = blocks.map(block => notes_on(tab, block))
  cross_out(tab, "C3", "medium")
  expect blocks.map(block => notes_on(tab, block)) == before
  tab.click("Check")
  expect sentences(tab) == ["Nothing clashes so far"]

  tab.click("Faces")
  expect tab.texts(css(".portrait small"))[0] == "A first look · Begun"
  tab.click("Start over")
  expect tab.is_visible("Erase your labels and crosses on The Child?")
  tab.click("Erase")
  expect marking(tab, "C3") == "unlabeled"
  expect saved_in(tab).progress_on(:child) == Progress { seed: 20 }
}

test "a trial is checked and ruled out, and ruling out a second rock labels the vein" {
  set_time_limit(120s)
  tab = open_first(:queen)
  suppose(tab, "E11", "soft", face: :queen)
  expect supposition(tab) == "Supposing E11's vein is soft" and tab.count(css(".verdict")) == 0
  tab.press("i")
  expect tab.is_disabled("Hint") and sentences(tab).is_empty()
  tab.click("Check")
  expect sentences(tab)[1].starts_with("Being soft, E11 ")
  expect sentences(tab)[2] == "But E11 stood in the outline of winter 4."
  expect supposition(tab) == "Supposing E11's vein is soft"

  tab.click("Rule it out")
  expect marking(tab, "E11", face: :queen) == "unlabeled, with soft crossed out"
  expect supposition(tab) == "" and tab.is_enabled("Hint") and tab.is_disabled("Suppose soft")
  progress = saved_in(tab).progress_on(:queen)
  expect progress.checks == 1 and progress.hinted.is_empty()

  tab.click("Suppose hard")
  tab.click("Rule it out")
  expect marking(tab, "E11", face: :queen) == "labeled medium"
  tab.click("Undo")
  expect supposition(tab) == "Supposing E11's vein is hard"
  tab.click("Redo")
  expect supposition(tab) == "" and marking(tab, "E11", face: :queen) == "labeled medium"
}

test "a supposition or a ruling that solves the face plays the film, and leaves no trial" {
  set_time_limit(120s)
  tab = open_game()
  for (block, rock) in child_answer {
    if block != "D11" { label(tab, block, rock) }
  }

  if each(true, false) {
    suppose(tab, "D11", "soft")
  } else {
    cross_out(tab, "D11", "medium")
    tab.click("Suppose hard")
    expect tally(tab) == "11 of 11 veins labeled" and tab.count(css(".verdict")) == 0
    tab.click("Keep")
    expect tab.count(css(".verdict")) == 1
    tab.click("Undo")
    tab.click("Rule it out")
  }

  expect tab.is_visible("You've read the rock") and tab.is_visible("Pause")
  for key in ["d", "ctrl+z"] { tab.press(key) }
  tab.reload()
  expect tab.is_visible("You've read the rock") and supposition(tab) == ""
  expect saved_in(tab).progress_on(:child).trial is none
    and Face.all.filter(face => saved_in(tab).of(face).was_solved) == [:child]
}

test "a supposition is one step of Undo, and starting over asks before it ends a trial" {
  set_time_limit(120s)
  tab = open_game()
  suppose(tab, "E1", "soft")
  tab.click("Undo")
  expect supposition(tab) == "" and marking(tab, "E1") == "unlabeled" and tab.is_disabled("Undo")
  tab.click("Redo")
  expect supposition(tab) == "Supposing E1's vein is soft"
  tab.click("Faces")
  tab.click("Start over")
  tab.click("Erase")
  expect supposition(tab) == "" and saved_in(tab).progress_on(:child) == Progress { seed: 20 }
}

test "on a phone, a trial works by touch, stays in view, and leaves the face its size" {
  set_time_limit(120s)
  (width, height) = each((320, 568), (390, 800), (844, 420))
  tab = open_touch_phone(width, height)
  face = tab.bounding_box(css("#face"))
  click_block(tab, "C3")
  tab.tap("Cross out soft")
  tab.tap("Suppose medium")
  tab.tap("Check")
  wait(100ms)
  (trial, heading) = (tab.bounding_box(css(".trial")), tab.bounding_box(css(".advice h3")))
  chart = tab.bounding_box(css(".ledger"))
  expect heading.y >= 0.0 and chart.y + chart.height <= trial.y
  expect trial.y + trial.height <= F64(height)
    and not tab.overflows_horizontally(css("html, .trial"))
  during = tab.bounding_box(css("#face"))
  expect during.width == face.width and during.height == face.height

  tab.tap("Rule it out")
  expect tab.texts(css(".leaf h3")) == ["Block C3 in a vein of 4, labeled hard"]
}
