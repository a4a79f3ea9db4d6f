import test_tabs { css }
import ./player {
  click_block, color_in, figure, label, open_game, open_touch_phone, point_in, rock_drawn, tally,
}

with test_tabs

test "the face starts with only its given rock showing" {
  tab = open_game()
  expect tally(tab) == "0 of 11 veins labeled" and tab.is_disabled("Soft")
  drawn = ["E1", "D6", "G7", "I7", "H8"].map(block => rock_drawn(tab, block))
  expect drawn == ["unlabeled", "unlabeled", "Soft", "Medium", "Hard"]
}

test "the dated blocks have a plaque, and their neighbors don't" {
  tab = open_game()
  for block in ["F2", "C3", "D3", "D4", "C5", "F5", "C8", "E10"] {
    expect color_in(tab, block, 0.27, 0.5).r < 40
  }

  for block in ["E2", "C4", "D5", "D10"] { expect color_in(tab, block, 0.27, 0.5).r > 100 }
}

fn differences(one: [Bool], other: [Bool]) -> Int {
  List.filled_by(one.size, spot => one[spot] != other[spot]).count(differs => differs)
}

test "blocks that fall in the same winter show the same figure, on record or in pencil" {
  set_time_limit(120s)
  tab = open_game()
  three = figure(tab, "C3")
  expect figure(tab, "D3") == three and figure(tab, "D4") != three

  expect not figure(tab, "F1").has(true)
  label(tab, "G3", "Medium")
  penciled_three = figure(tab, "F1")

  // Each block's own grain shows through the edge of a penciled stroke, and can tip a spot there.
  expect differences(figure(tab, "H1"), penciled_three) <= 1
  expect differences(figure(tab, "E1"), penciled_three) >= 5
}

test "each outline runs inside the rock that outlasted it" {
  tab = open_game()

  // G1 falls in winter 4, just after the first outline, and F1 in winter 3.
  first = color_in(tab, "G1", 0.14, 0.5)
  expect first.r > 240 and first.b > 240 and color_in(tab, "F1", 0.14, 0.5).r < 210

  // C3 is dated winter 3, so the first outline passes below it.
  expect color_in(tab, "C3", 0.14, 0.25).r < 210 and color_in(tab, "C4", 0.5, 0.14).r > 240

  // E9 falls in winter 7, just after the second, and D7 in winter 6.
  second = color_in(tab, "E9", 0.14, 0.6)
  expect second.r < 110 and second.b > 220 and color_in(tab, "D7", 0.14, 0.6).b < 200
}

test "a label colors its whole vein and no other, and a second press takes it off" {
  tab = open_game()
  label(tab, "E1", "Medium")
  expect ["F1", "G3", "I1"].map(block => rock_drawn(tab, block))
    == ["Medium", "Medium", "unlabeled"]
  expect tally(tab) == "1 of 11 veins labeled"
  tab.click("Medium")
  expect rock_drawn(tab, "G3") == "unlabeled" and tally(tab) == "0 of 11 veins labeled"
}

test "neither a given vein nor the air can be labeled" {
  tab = open_game()
  click_block(tab, "G7")
  expect tab.is_disabled("Hard")
  tab.press("h")
  expect rock_drawn(tab, "G8") == "Soft" and tab.is_disabled("Undo")

  click_block(tab, "E1")
  expect tab.is_enabled("Hard")
  click_block(tab, "E5")
  expect tab.is_disabled("Hard")
}

test "the keys choose a block, hop over the eye, and label it" {
  tab = open_game()
  for key in ["down", "up", "left", "down", "down", "down", "down", "h"] { tab.press(key) }
  expect rock_drawn(tab, "E8") == "Hard" and rock_drawn(tab, "E3") == "unlabeled"
  tab.press("backspace")
  expect rock_drawn(tab, "E8") == "unlabeled"
}

test "the arrows cross the eye both ways and stop at the edge, and keys undo and redo a label" {
  tab = open_game()
  click_block(tab, "C5")
  for (key, block) in [
    ("right", "D5"), ("right", "F5"), ("left", "D5"), ("left", "C5"), ("left", "C5"),
  ] {
    tab.press(key)
    expect tab.has_text(css(".leaf h3"), "Block {block} ")
  }

  tab.press("h")
  expect tally(tab) == "1 of 11 veins labeled"
  tab.press("ctrl+z")
  expect tally(tab) == "0 of 11 veins labeled"
  tab.press("ctrl+shift+z")
  expect tally(tab) == "1 of 11 veins labeled"
}

test "the key's date is worded as a sample" {
  expect open_game().has_text(css(".map-key"), "A sample date. A block marked 3 fell in winter 3.")
}

test "Escape lets go of the block, and brings back the key" {
  tab = open_game()
  click_block(tab, "C3")
  expect not tab.is_visible("Pinned rock is given.")
  tab.press("escape")
  expect tab.is_visible("Pinned rock is given.") and tab.is_disabled("Soft")
}

test "a drag chooses a block just when it begins and ends on the face" {
  set_time_limit(120s)
  tab = open_game()
  (x, y) = point_in(tab, "F2", 0.5, 0.5)
  places = [("#face", x, y), (".tally", 5.0, 5.0), (".reading", 5.0, 5.0), ("h1", 5.0, 5.0)]
  for from in places {
    for to in places {
      tab.point_at(css(from.0), from.1, from.2)
      tab.pointer_down()
      tab.point_at(css(to.0), to.1, to.2)
      tab.pointer_up()
      expect tab.is_enabled("Soft") == (from.0 == "#face" and to.0 == "#face")
      tab.press("escape")
    }
  }
}

test "on a phone, a tap chooses a block, a scroll doesn't, and nothing sticks out" {
  tab = open_touch_phone(360, 740, pixel_ratio: 3.0)
  (x, y) = point_in(tab, "F2", 0.5, 0.5)
  tab.finger_down(css("#face"), x, y)
  tab.cancel_touch()
  expect tab.is_disabled("Medium")

  tab.finger_down(css("#face"), x, y)
  tab.finger_up()
  tab.tap("Medium")
  expect rock_drawn(tab, "G3") == "Medium" and not tab.overflows_horizontally(css("html"))
}

test "no run of clicks and keys breaks the page" {
  set_time_limit(120s)
  open_game().run_random_steps(80)
}
