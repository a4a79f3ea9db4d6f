// Choosing a block, by key, by pointer and by touch.
import test_tabs { css }
import ./player { click_block, open_game, open_touch_phone, point_in, rock_drawn, tally }

with test_tabs

test "the keys choose a block, hop over the eye, and label it" {
  tab = open_game()
  for key in ["down", "up", "left", "down", "down", "down", "down", "h"] { tab.press(key) }
  expect rock_drawn(tab, "E8") == "Hard" and rock_drawn(tab, "E3") == "unlabeled"
  tab.press("backspace")
  expect rock_drawn(tab, "E8") == "unlabeled"
}

test "the arrows cross the eye both ways and stop at the edge, and keys undo and redo a label" {
  tab = open_game()
  click_block(tab, "C5")
  for (key, block) in [
    ("right", "D5"), ("right", "F5"), ("left", "D5"), ("left", "C5"), ("left", "C5"),
  ] {
    tab.press(key)
    expect tab.has_text(css(".leaf h3"), "Block {block} ")
  }

  tab.press("h")
  expect tally(tab) == "1 of 11 veins labeled"
  tab.press("ctrl+z")
  expect tally(tab) == "0 of 11 veins labeled"
  tab.press("ctrl+shift+z")
  expect tally(tab) == "1 of 11 veins labeled"
}

test "Escape lets go of the block, and brings back the key" {
  tab = open_game()
  click_block(tab, "C3")
  expect not tab.is_visible("Pinned rock is given.")
  tab.press("escape")
  expect tab.is_visible("Pinned rock is given.") and tab.is_disabled("Soft")
}

test "a drag chooses a block just when it begins and ends on the face" {
  set_time_limit(120s)
  tab = open_game()
  (x, y) = point_in(tab, "F2", 0.5, 0.5)
  places = [("#face", x, y), (".tally", 5.0, 5.0), (".reading", 5.0, 5.0), ("h1", 5.0, 5.0)]
  for from in places {
    for to in places {
      tab.point_at(css(from.0), from.1, from.2)
      tab.pointer_down()
      tab.point_at(css(to.0), to.1, to.2)
      tab.pointer_up()
      expect tab.is_enabled("Soft") == (from.0 == "#face" and to.0 == "#face")
      tab.press("escape")
    }
  }
}

test "on a phone, a tap chooses a block, a scroll doesn't, and nothing sticks out" {
  tab = open_touch_phone(360, 740, pixel_ratio: 3.0)
  (x, y) = point_in(tab, "F2", 0.5, 0.5)
  tab.finger_down(css("#face"), x, y)
  tab.cancel_touch()
  expect tab.is_disabled("Medium")

  tab.finger_down(css("#face"), x, y)
  tab.finger_up()
  tab.tap("Medium")
  expect rock_drawn(tab, "G3") == "Medium" and not tab.overflows_horizontally(css("html"))
}
