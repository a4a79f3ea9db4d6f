import test_tabs { BrowserTab, css, wait }
import ./player { click_block, color_in, label, open_game, rock_drawn, solve_child, take_hint }

with test_tabs

fn reading(tab: BrowserTab) -> List<Text> { tab.texts(css(".reading > *")) }

fn stop_at(tab: BrowserTab, winter: Int) {
  tab.type("Winter", "{winter}")
  wait(1s)
}

test "before it's solved, the film shows the outlines exactly, and stops at the second" {
  set_time_limit(120s)
  tab = open_game()
  expect reading(tab) == ["As carved", "78 blocks"]
  tab.click("Outline of winter 3")
  wait(1s)
  expect reading(tab) == ["Winter 3", "61 blocks"]
  expect rock_drawn(tab, "E1") == "something else" and rock_drawn(tab, "D9") == "unlabeled"

  tab.click("Play the winters")
  wait(6s)
  expect reading(tab) == ["Winter 6", "37 blocks"] and tab.is_visible("Play the winters")
}

test "the film gives nothing away, and a label narrows its doubt" {
  tab = open_game()
  stop_at(tab, 1)

  // Six undated blocks have two open sides or more, and so might be soft enough to go.
  expect reading(tab) == ["Winter 1", "72 to 78 blocks"]
  expect 70 < color_in(tab, "D2", 0.25, 0.25).r < 150
  label(tab, "D2", "Soft")
  tab.press("escape")
  tab.point_at(css("#face"), 5.0, 400.0)
  expect color_in(tab, "D2", 0.25, 0.25).r < 70
  expect reading(tab) == ["Winter 1", "72 to 77 blocks"]
}

test "the last right label solves the face, locks it, and plays it to the end" {
  set_time_limit(120s)
  tab = open_game()
  tab.set_frame_rate(4)
  tab.click("Hint")
  tab.click("Hint")
  label(tab, "E1", "Hard")
  tab.click("Check")
  tab.click("Undo")
  tab.click("Redo")
  tab.click("Check")
  solve_child(tab)
  expect tab.has_text(css(".solved"), "with 1 hint and 2 checks")
  expect tab.has_text(css(".solved"), "its last block falls in winter 17")
  expect tab.texts(css(".solved li"))
    == ["30 blocks of soft rock", "29 blocks of medium rock", "19 blocks of hard rock"]
  wait(500ms)
  expect tab.is_visible("Pause") and reading(tab) == ["As carved", "78 blocks"]
  wait(25s)
  expect reading(tab) == ["Winter 17", "0 blocks"]

  click_block(tab, "E1")
  expect tab.is_disabled("Soft")
  tab.press("ctrl+z")
  tab.reload()
  expect tab.is_visible("You've read the rock") and reading(tab) == ["As carved", "78 blocks"]
}

test "in the solved film, a block is there until its winter and gone after it" {
  set_time_limit(120s)
  tab = open_game()
  solve_child(tab)
  stop_at(tab, 1)
  expect reading(tab) == ["Winter 1", "76 blocks"]
  expect rock_drawn(tab, "D2") == "something else" and rock_drawn(tab, "E1") == "Medium"
  stop_at(tab, 8)
  expect rock_drawn(tab, "F3") == "Hard" and rock_drawn(tab, "E3") == "something else"
  stop_at(tab, 0)
  expect rock_drawn(tab, "D2") == "Soft"
}

test "pausing holds the winter, and a hint brings back the whole face" {
  tab = open_game()
  tab.press("p")
  wait(1500ms)
  tab.click("Pause")
  wait(3s)
  expect reading(tab)[0] == "Winter 2"
  tab.click("Hint")
  expect reading(tab)[0] == "As carved"
}

test "the arrow keys move the slider while it has the focus, and not the chosen block" {
  tab = open_game()
  click_block(tab, "C3")
  tab.press_in("Winter", "right")
  expect reading(tab)[0] == "Winter 1" and tab.has_text(css(".leaf h3"), "Block C3")
}

test "The Giant's heart outlasts the film, and there's no face to go on to" {
  set_time_limit(120s)
  tab = open_game(address: "/?face=giant&puzzle=7")
  tab.set_frame_rate(4)
  while tab.is_visible("Hint") { take_hint(tab) }

  expect tab.has_text(css(".solved"), "Now watch the face soften. Its heart outlasts 30 winters.")
  expect tab.texts(css(".solved li"))
    == ["74 blocks of soft rock", "61 blocks of medium rock", "62 blocks of hard rock"]
  expect tab.texts(css(".tools button")) == ["New veins", "Copy link"]
  tab.press_in("Winter", "end")
  expect reading(tab) == ["Winter 30", "6 blocks"]
}

test "a second press of an outline's button goes back to the face as carved" {
  tab = open_game()
  tab.click("Outline of winter 6")
  expect reading(tab) == ["Winter 6", "37 blocks"]
  tab.click("Outline of winter 6")
  expect reading(tab) == ["As carved", "78 blocks"]
}
