import test_tabs { BrowserTab, css, wait }
import ./player {
  chart_rows, charts_fit, click_block, color_in, label, open_first, open_game, open_puzzle,
  open_touch_phone, open_wolf_with_h15_wrong, saved_in, tally,
}
import ./rules/samples { first_puzzle, right_labels }

with test_tabs

// Answers are numbered down the page, from 1.
fn answer_at(number: Int) -> Text { ":nth-child({number} of .answer)" }

// An answer's sentence, and then its chart.
fn answer(tab: BrowserTab, number: Int) -> List<Text> {
  tab.texts(css("{answer_at(number)} > p")) + chart_rows(tab, chart: "{answer_at(number)} .ledger")
}

fn ask_in(tab: BrowserTab, number: Int, note: Str) {
  tab.click(css("{answer_at(number)} [aria-label='Why? {note}']"))
}

fn headings(tab: BrowserTab) -> List<Text> { tab.texts(css(".answer header")) }

fn giants_hint() -> BrowserTab {
  tab = open_first(:giant)
  tab.click("Hint")
  tab
}

test "neither open air nor a block's own page offers Why" {
  tab = open_game()
  tab.click("Hint")
  expect tab.texts(css(".advice h3")) == ["The vein through C3 is hard"]
  expect tab.count(css(".why")) == 0
  click_block(tab, "F11")
  expect tab.count(css(".bar")) == 4 and tab.count(css(".why")) == 0
}

test "Why shows that a neighbor still stood, and changes nothing else" {
  set_time_limit(120s)
  tab = giants_hint()
  before = saved_in(tab).progress_on(:giant)
  expect headings(tab).is_empty()
  tab.click("Why? E4 falls in 3+")
  expect answer(tab, 1) == [
    "Even if it's soft, E4 still stands after winter 2, with its wear short of 2.",
    "Left D4 falls in 1+: . ?",
    "Right F4 falls in 2+ Why?: . .",
    "Wear, at most: 0 1",
  ]
  expect tab.texts(css(".advice h3")) == ["The vein through E5 is soft"]
  expect saved_in(tab).progress_on(:giant) == before and before.hinted.size == 1

  tab.click("Label it soft")
  expect tab.texts(css(".leaf h3")) == ["Block E5 in a vein of 6, labeled soft"]
  expect saved_in(tab).progress_on(:giant).hinted == before.hinted
}

test "Why shows that a neighbor was gone, and a second press closes it" {
  set_time_limit(120s)
  tab = open_first(:hermit)
  click_block(tab, "E3", face: :hermit)
  tab.click("Hint")
  expect tab.is_visible("Why? D3 falls by 3")
  tab.click("Why? E2 falls by 3")
  expect answer(tab, 1) == [
    "Even if it's hard, E2 is gone by winter 3, as its wear reaches 6 by then.",
    "Top open air: # # #",
    "Left open air: # # #",
    "Wear, at least: 2 4 6",
  ]
  expect tab.attribute("Why? E2 falls by 3", "aria-expanded") == "true"
  expect tab.attribute("Why? D3 falls by 3", "aria-expanded") == "false"
  tab.click("Why? E2 falls by 3")
  expect headings(tab).is_empty()
}

test "a chain of Why can come back to the hinted vein, which counts as unlabeled" {
  set_time_limit(120s)
  tab = open_game()

  // A wrong label is set aside.
  if each(false, true) { label(tab, "F12", "Hard") } else { click_block(tab, "F12") }
  tab.click("Hint")
  tab.click("Why? F11 falls in 3")
  expect answer(tab, 1) == [
    "Even if it's soft, F11 still stands after winter 2, with its wear short of 2.",
    "Left E11 falls in 2+ Why?: . .",
    "Bottom F12 falls in 2+ Why?: . .",
    "Wear, at most: 0 0",
  ]
  ask_in(tab, 1, "F12 falls in 2+")
  expect answer(tab, 2) == [
    "Even if it's soft, F12 still stands after winter 1, with its wear short of 2.",
    "Left open air: #",
    "Wear, at most: 1",
  ]
}

test "in a check, Why follows the labels as they stand, back to the wrong one" {
  set_time_limit(120s)
  tab = open_wolf_with_h15_wrong()
  tab.click("Check")
  tab.click("Why? I15 falls in 3")
  ask_in(tab, 1, "H15 falls in 1")
  expect answer(tab, 1) + answer(tab, 2) == [
    "Being soft, I15 is gone by winter 3, as its wear reaches 2 by then.",
    "Left H15 falls in 1 Why?: . # #",
    "Wear, at least: 0 1 2",
    "Being soft, H15 is gone by winter 1, as its wear reaches 2 by then.",
    "Top open air: #",
    "Left open air: #",
    "Wear, at least: 2",
  ]
  expect saved_in(tab).progress_on(:wolf).checks == 1 and tab.is_disabled("Check")
}

test "each answer says which bar it's for, and closes with the one that it was asked from" {
  set_time_limit(120s)
  tab = giants_hint()
  tab.click("Why? E4 falls in 3+")
  ask_in(tab, 1, "F4 falls in 2+")
  tab.click("Why? F5 falls in 3+")
  ask_in(tab, 1, "F4 falls in 2+")
  from_f5: List<Text> = [
    "Why “F5 falls in 3+”? Asked from E5",
    "Why “F4 falls in 2+”? Asked from E5 › F5",
  ]
  from_e4: List<Text> = [
    "Why “E4 falls in 3+”? Asked from E5",
    "Why “F4 falls in 2+”? Asked from E5 › E4",
  ]
  expect headings(tab) == from_f5 + from_e4

  tab.click("Why? E4 falls in 3+")
  expect headings(tab) == from_f5
  tab.click("Why? E4 falls in 3+")
  expect headings(tab) == from_e4[..1] + from_f5
}

fn framed(tab: BrowserTab) -> List<Text> {
  blocks: List<Text> = ["E3", "E4", "E5", "F4", "F5", "G5"]
  blocks.filter(block => {
    [(0.5, 0.0), (0.0, 0.5), (1.0, 0.5), (0.5, 1.0)].all(((x, y)) => {
      color = color_in(tab, block, x, y, face: :giant)
      color.g > 230 and color.r < 170 and color.b < 150
    })
  })
}

test "a block is marked on the face, undimmed, for as long as its chart is open" {
  set_time_limit(120s)
  tab = open_first(:giant)
  undimmed = color_in(tab, "G5", 0.5, 0.5, face: :giant)
  tab.click("Hint")
  dimmed = color_in(tab, "G5", 0.5, 0.5, face: :giant)
  expect dimmed.r < undimmed.r - 50 and framed(tab).is_empty()

  tab.click("Why? F5 falls in 3+")
  ask_in(tab, 1, "G5 falls in 2+")
  expect framed(tab) == ["F5", "G5"] and color_in(tab, "G5", 0.5, 0.5, face: :giant) == undimmed
  tab.click("Why? F5 falls in 3+")
  expect framed(tab).is_empty() and color_in(tab, "G5", 0.5, 0.5, face: :giant) == dimmed

  tab.click("Why? E4 falls in 3+")
  expect framed(tab) == ["E4"]
  tab.click("Label it soft")
  expect framed(tab).is_empty()
}

test "an answer opens under its own step, in its own argument" {
  set_time_limit(120s)
  tab = open_puzzle(:wolf, 19)
  click_block(tab, "P6", face: :wolf)
  tab.click("Hard")
  tab.click("Hint")
  tab.click("Why? O4 falls in 3+")
  expect tab.texts(css(".step, .answer > p"))
      .map(sentence => sentence.cut_text(" after").0.cut_text(" by").0)[..5]
    == [
      "Then P6 would be gone", "Then P7 would be gone", "Then O5 would still stand",
      "Even if it's soft, O4 still stands", "Then O6 would still stand",
    ]
  expect headings(tab).size == 1
}

test "every hint begins with its answers closed" {
  set_time_limit(120s)
  tab = open_game()
  click_block(tab, "F12")
  tab.click("Hint")
  tab.click("Why? F11 falls in 3")
  expect headings(tab).size == 1
  tab.click("Hint")
  expect headings(tab).is_empty() and tab.is_visible("Why? F11 falls in 3")
}

test "Why works by the keyboard and by touch" {
  set_time_limit(120s)
  tab = open_touch_phone(390, 800)
  click_block(tab, "F12")
  tab.press("i")
  tab.press_in("Why? F11 falls in 3", "enter")
  expect headings(tab).size == 1 and tab.is_focused("Why? F11 falls in 3")
  tab.press("tab")
  tab.press("space")
  expect headings(tab).size == 2
  tab.tap("Why? F11 falls in 3")
  expect headings(tab).is_empty() and tally(tab) == "0 of 11 veins labeled"
}

// Of the bars in this part of the page that offer "Why?", the note that names the latest winter.
fn latest_note(tab: BrowserTab, within: Str) -> Text? {
  tab.texts(css("{within} .bar:has(.why) small"))
    .reversed()
    .max_by(note => note.replace("+", "").words().list().filter_map(word => word.to_int()))
}

test "however deep a chain goes, its charts fit, and the newest is in view" {
  set_time_limit(120s)
  labels = right_labels(first_puzzle(:giant), left_out: ["G12"])
  tab = open_first(:giant, labels: labels)
  tab.resize(each(840, 320), 800)
  wait(100ms)
  tab.click("Hint")
  tab.click("Why? {latest_note(tab, ".advice") else panic("the hint offers no Why")}")
  var depth = 1
  while latest_note(tab, answer_at(depth)) is some(note) {
    ask_in(tab, depth, note)
    depth += 1
    wait(50ms)
    newest = tab.bounding_box(css(answer_at(depth)))
    expect newest.y >= 0.0 and newest.y + newest.height <= tab.bounding_box(css(".tools")).y
  }

  expect depth >= 8 and charts_fit(tab)
  expect Set.of(tab.bounding_boxes(css(".ledger")).map(box => box.width.to_fixed(0))).size == 1
}
