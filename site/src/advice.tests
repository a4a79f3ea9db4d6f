import test_tabs { BrowserTab, css, wait }
import ./player {
  chart_rows, child_answer, click_block, color_in, cross_out, figure, go_to_face, label, open_first,
  open_game, open_puzzle, open_touch_phone, open_wolf_with_h15_wrong, point_in, rock_drawn,
  sentences, take_hint, tally,
}
import ./rules/samples { first_puzzle, vein_through }

with test_tabs

test "a hint lays out the winters that force its answer, and can apply it" {
  tab = open_game()
  click_block(tab, "C5")
  tab.click("Hint")
  expect sentences(tab) == [
    "The vein through C3 is hard",
    "Suppose it were medium or soft",
    "Then C3 would be gone by winter 2, when its wear reaches 4.",
    "But C3 fell in winter 3.",
  ]
  expect chart_rows(tab) == ["Top open air: # #", "Left open air: # #", "Wear, at least: 2 4"]
  expect color_in(tab, "C3", 0.12, 0.5).r == 255 and color_in(tab, "E11", 0.5, 0.3).r < 110

  tab.click("Label it hard")
  expect rock_drawn(tab, "C6") == "Hard" and sentences(tab).is_empty()
}

test "a medium vein is argued from both sides" {
  tab = open_game()
  click_block(tab, "B6")
  tab.press("i")
  expect sentences(tab) == [
    "The vein through C8 is medium",
    "Suppose it were soft",
    "Then C8 would be gone by winter 1, when its wear reaches 2.",
    "But C8 fell in winter 2.",
    "Suppose it were hard",
    "Then C8 would still stand after winter 2, with its wear short of 6.",
    "But C8 fell in winter 2.",
  ]
}

test "a longer hint follows a fall from one block to the next" {
  set_time_limit(120s)
  tab = open_game()
  go_to_face(tab, "The Queen")
  for _ in 0..11 { take_hint(tab) }

  tab.click("Hint")
  expect sentences(tab) == [
    "The vein through D3 is soft",
    "Suppose it were medium or hard",
    "Then D3 would still stand after winter 2, with its wear short of 4.",
    "Being medium, D4 would still stand after winter 3, with its wear short of 4.",
    "But D4 fell in winter 3.",
  ]
  expect tab.texts(css(".bar [role=rowheader]")) == [
    "Top D2 falls in 2+ Why?",
    "Left open air",
    "Top D3 falls in 3+",
    "Left open air",
    "Bottom D5 falls in 4 Why?",
  ]
  expect tab.texts(css(".total [role=cell]")) == ["1", "2", "1", "2", "3"]
}

test "a hint of three steps shows them all, through an unlabeled block to an outline" {
  set_time_limit(120s)
  tab = open_puzzle(:wolf, 19)

  // A wrong label mustn't make a block count as known, so O7 gets one.
  for block in ["O7", "P6"] {
    click_block(tab, block, face: :wolf)
    tab.click("Hard")
  }

  tab.click("Hint")
  expect sentences(tab) == [
    "The vein through P6 is medium, not hard",
    "Suppose it were soft",
    "Then P6 would be gone by winter 7, when its wear reaches 2.",
    "Then P7 would be gone by winter 9, when its wear reaches 2.",
    "But P7 stood in the outline of winter 11.",
    "Suppose it were hard",
    "Then O5 would still stand after winter 6, with its wear short of 6.",
    "Then O6 would still stand after winter 9, with its wear short of 6.",
    "Even if it's soft, O7 would still stand after winter 11, with its wear short of 2.",
    "But O7 was gone from the outline of winter 11.",
  ]
  expect tab.texts(css(".bar [role=rowheader]")) == [
    "Top P5 falls by 5",
    "Top P6 falls by 7",
    "Top O4 falls in 3+ Why?",
    "Right P5 falls in 4+ Why?",
    "Top O5 falls in 7+",
    "Right P6 falls in 6+",
    "Bottom O7 falls in 9+ Why?",
    "Top O6 falls in 10+",
  ]

  ringed = ["O4", "O5", "O6", "O7", "P5", "P6", "P7"].filter(block => {
    color = color_in(tab, block, 0.12, 0.5, face: :wolf)
    color.r > 240 and color.g < 150
  })

  expect ringed == ["O5", "O6", "O7", "P6", "P7"]

  tab.click("Label it medium")
  click_block(tab, "O5", face: :wolf)
  expect tab.has_text(css(".leaf h3"), "labeled medium")
  click_block(tab, "O7", face: :wolf)
  expect tab.has_text(css(".leaf h3"), "labeled hard")
}

test "a hint shows the sides that it needs to have stayed covered" {
  set_time_limit(120s)
  tab = open_first(:giant)
  tab.click("Hint")
  expect sentences(tab) == [
    "The vein through E5 is soft",
    "Suppose it were medium or hard",
    "Then E5 would still stand after winter 2, with its wear short of 4.",
    "But E5 fell in winter 2.",
  ]

  // All that the record says of E4 and F5 is that they were gone by winter 6. If either had fallen
  // in winter 1, E5 could be medium.
  expect chart_rows(tab) == [
    "Top E4 falls in 3+ Why?: . .",
    "Left D5 falls in 1+: . ?",
    "Right F5 falls in 3+ Why?: . .",
    "Bottom open air: # #",
    "Wear, at most: 1 3",
  ]
}

test "a hint puts a wrong label right before anything else, and owns up to others" {
  tab = open_game()
  label(tab, "C4", "Soft")
  click_block(tab, "B6")
  tab.click("Hint")
  expect sentences(tab)[0] == "The vein through C3 is hard, not soft"
  expect tab.count(css(".verdict")) == 0

  label(tab, "I9", "Hard")
  click_block(tab, "C4")
  tab.click("Hint")
  expect tab.texts(css(".verdict")) == ["This hint sets aside 1 wrong label elsewhere."]
}

test "a hint counts the wrong labels that it sets aside" {
  tab = open_game()
  label(tab, "I9", "Hard")
  label(tab, "D11", "Hard")
  label(tab, "C3", "Soft")
  tab.click("Hint")
  expect sentences(tab)[0] == "The vein through C3 is hard, not soft"
  expect tab.texts(css(".verdict")) == ["This hint sets aside 2 wrong labels elsewhere."]
}

test "a wrong label's penciled dates are rubbed out while a hint shows" {
  set_time_limit(120s)
  tab = open_game()
  label(tab, "H1", "Soft")
  expect figure(tab, "H1").has(true)
  tab.click("Hint")
  expect not figure(tab, "H1").has(true)
}

test "a hint stays when a drag across its words ends over the face" {
  tab = open_game()
  tab.click("Hint")
  tab.point_at(css(".step"), 200.0, 10.0)
  tab.pointer_down()
  (x, y) = point_in(tab, "H3", 0.5, 0.5)
  tab.point_at(css("#face"), x, y)
  tab.pointer_up()
  expect tab.texts(css(".leaf h3")) == ["The vein through C3 is hard"]
}

test "a check shows where a wrong label breaks the record" {
  tab = open_game()
  expect tab.is_disabled("Check")
  label(tab, "E1", "Medium")
  tab.click("Check")
  expect sentences(tab) == ["Nothing clashes so far"] and tab.is_disabled("Check")

  label(tab, "B6", "Hard")
  tab.click("Check")
  expect sentences(tab) == [
    "A label is wrong",
    "Being hard, C8 would still stand after winter 2, with its wear short of 6.",
    "But C8 fell in winter 2.",
  ]
  expect chart_rows(tab) == ["Left open air: # #", "Bottom open air: # #", "Wear, at most: 2 4"]
}

test "a check that finds nothing allows that a cross may yet be wrong" {
  tab = open_game()
  cross_out(tab, "C3", "soft")
  tab.click("Check")
  expect tab.texts(css(".advice > *")) == [
    "Nothing clashes so far",
    "No block is at odds with the record yet. A wrong label or cross may only show once the veins around it have theirs.",
  ]
}

test "a check allows that the wrong label may be some way from the block that it names" {
  set_time_limit(120s)
  puzzle = first_puzzle(:wolf)
  wrong = puzzle.survey.veins.blocks(vein_through(puzzle, "H15"))

  // None of the wrong blocks touches J15.
  expect wrong.map(cell => puzzle.survey.grid().name(cell)) == ["H15", "G16", "H16"]
  tab = open_wolf_with_h15_wrong()
  tab.click("Check")
  expect sentences(tab)[1].starts_with("Being soft, J15 would be gone")
  expect tab.has_text(css(".advice"), "or farther out")
}

test "a face that's fully labeled but wrong says so" {
  tab = open_game()
  for (block, rock) in child_answer {
    label(tab, block, if block == "F5" { "Soft" } else { rock })
  }

  expect tally(tab) == "11 of 11 veins labeled"
  expect tab.has_text(css(".verdict"), "they don't fit the record")
}

// Whether these are all in the window, and clear of the buttons that stick to its bottom.
fn in_view(tab: BrowserTab, parts: [Str]) -> Bool {
  wait(100ms)
  floor = tab.bounding_box(css(".tools")).y
  parts.all(part => {
    box = tab.bounding_boxes(css(part))[0]
    box.y >= 0.0 and box.y + box.height <= floor
  })
}

test "on a phone, Hint brings its heading and first chart into view, and E3's date stays clear" {
  set_time_limit(120s)
  tab = open_first(:giant)
  tab.resize(390, 800)
  wait(100ms)
  spots = [0.3, 0.4, 0.5, 0.6, 0.7]
  date = spots.map(across => color_in(tab, "E3", across, 0.5, face: :giant))
  tab.click("Hint")
  expect in_view(tab, [".advice h3", ".total"])
  expect tab.texts(css(".total [role=rowheader]")) == ["Wear, at most"]

  // The page goes no farther than it has to, which keeps most of the face in the window.
  chart = tab.bounding_box(css(".ledger"))
  expect tab.bounding_box(css(".tools")).y - (chart.y + chart.height) < 20.0
  expect spots.map(across => color_in(tab, "E3", across, 0.5, face: :giant)) == date
}

test "on a phone, The Child's first hint leaves C3 in view, and choosing it brings back its buttons" {
  set_time_limit(120s)
  tab = open_game()
  tab.resize(390, 800)
  wait(100ms)
  tab.click("Hint")
  expect sentences(tab)[0] == "The vein through C3 is hard"
  expect in_view(tab, [".advice h3", ".ledger"])
  expect tab.bounding_box(css("#face")).y + point_in(tab, "C3", 0.0, 0.0).1 >= 0.0

  click_block(tab, "C3")
  expect in_view(tab, ["[aria-label='Cross out soft']", "[aria-label='Suppose hard']"])
  tab.click("Cross out soft")
  tab.click("Suppose hard")
  expect tab.is_visible("Rule it out")
}

test "only a phone puts Cross out and Suppose away for a hint or a check, and their keys still work" {
  set_time_limit(120s)
  (width, is_put_away) = each((390, true), (1280, false))
  (rock, key) = each(("soft", "i"), ("soft", "c"), ("hard", "c"))
  tab = open_game()
  tab.resize(width, 800)
  wait(100ms)
  cross_out(tab, "C3", rock)
  tab.press(key)
  expect tab.count(css(".advice")) == 1 and tab.is_visible("Soft")
  expect tab.is_visible("Cross out soft") != is_put_away
  expect tab.is_visible("Suppose medium") != is_put_away

  tab.press("2")
  expect tab.is_visible("Rule it out") and tab.is_visible("Cross out soft")
}

test "on a small phone, Check brings what it found into view, by button or by key" {
  set_time_limit(120s)
  tab = open_touch_phone(320, 480)
  (rock, found) = each(("h", ".ledger"), ("m", ".advice p"))
  click_block(tab, "B6")
  tab.press(rock)
  if each(true, false) { tab.click("Check") } else { tab.press("c") }
  expect in_view(tab, [".advice h3", found])
}

test "in a window that's too short for both, the heading is what shows" {
  set_time_limit(120s)
  tab = open_first(:giant)
  tab.resize(568, 260)
  tab.press("i")
  expect in_view(tab, [".advice h3"]) and not in_view(tab, [".ledger"])
}

test "Hint goes back to its heading from far down the notebook" {
  set_time_limit(120s)
  tab = open_game()
  tab.resize(1280, 560)
  wait(100ms)
  click_block(tab, "B6")
  tab.click("Hint")
  tab.scroll_by(css(".leaves"), 0.0, 1000.0)
  wait(500ms)
  expect tab.bounding_box(css(".advice h3")).y < tab.bounding_box(css(".leaves")).y
  tab.click("Hint")
  expect in_view(tab, [".ledger"])
  expect tab.bounding_box(css(".advice h3")).y >= tab.bounding_box(css(".leaves")).y
}
