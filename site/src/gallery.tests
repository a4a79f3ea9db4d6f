import test_tabs { css, role, wait }
import ./player {
  click_block, go_to_face, label, open_game, open_puzzle, rock_drawn, saved_in, solve_child,
  take_hint, tally, title,
}
import ./rules/faces { Face }
import ./saving { Progress }

with test_tabs

test "leaving a large face in the middle of a hint and a film leaves nothing of them behind" {
  set_time_limit(120s)
  tab = open_game()
  go_to_face(tab, "The Giant")
  click_block(tab, "N18", face: :giant)
  tab.click("Hint")
  tab.click("Play the winters")
  wait(500ms)
  go_to_face(tab, "The Child")
  wait(500ms)
  expect tab.texts(css(".reading > *")) == ["As carved", "78 blocks"]
  expect tab.is_visible("Choose a block to see its winters.") and tab.browser_messages().is_empty()
}

test "a solved face leads on to the next, and the gallery remembers it" {
  set_time_limit(120s)
  tab = open_game()
  solve_child(tab)
  tab.click("On to The Shepherd")
  take_hint(tab)
  tab.click("Faces")
  expect tab.texts(css(".portrait small"))[..3]
    == ["A first look · Solved", "Gentle · Begun", "Steady · Not begun"]
}

test "starting over asks before it erases labels" {
  tab = open_game()
  label(tab, "E1", "Medium")
  tab.click("Faces")
  tab.click("Start over")
  tab.click("Cancel")
  expect tally(tab) == "1 of 11 veins labeled"
  tab.click("Start over")
  tab.click("Erase")
  expect tally(tab) == "0 of 11 veins labeled" and tab.count(role(:dialog)) == 0
}

test "on a solved face New veins asks first, and declining keeps the puzzle and its film" {
  set_time_limit(120s)
  tab = open_game()
  solve_child(tab)
  tab.click("New veins")
  expect tab.is_visible("Erase your labels on The Child?")

  // Enter is a way to decline, so a key that's held down can't both ask and accept.
  match each("Cancel", "escape", "enter") {
    "Cancel" => tab.click("Cancel")
    key => tab.press(key)
  }

  wait(2s)
  expect tab.count(role(:dialog)) == 0 and tally(tab) == "11 of 11 veins labeled"
  expect tab.is_visible("Pause") and tab.texts(css(".reading strong")) == ["Winter 1"]
}

test "new veins make another puzzle, which outlasts a reload and can be solved" {
  set_time_limit(120s)
  tab = open_game()
  solve_child(tab)
  first_rocks = tab.texts(css(".solved li"))
  tab.click("New veins")
  tab.click("Erase")
  fresh = tally(tab)
  tab.reload()
  expect tally(tab) == fresh and fresh.starts_with("0 of")
  while tab.is_visible("Hint") { take_hint(tab) }

  expect tab.is_visible("You've read the rock") and tab.texts(css(".solved li")) != first_rocks
}

test "First puzzle brings back the hand-picked puzzle, and the face stays solved" {
  set_time_limit(120s)
  tab = open_game()
  solve_child(tab)
  tab.click("New veins")
  tab.click("Erase")
  tab.click("Faces")
  tab.click("First puzzle")
  expect tab.count(role(:dialog)) == 0 and tally(tab) == "0 of 11 veins labeled"
  click_block(tab, "C3")
  expect tab.texts(css(".fate")) == ["C3 fell in winter 3."]
  tab.click("Faces")
  expect tab.is_disabled("First puzzle")
  expect tab.texts(css(".portrait small"))[0] == "A first look · Solved"
}

test "every way to begin again asks before it erases a label, and begins the right puzzle" {
  set_time_limit(120s)
  button = each("Start over", "First puzzle", "Lay new veins")
  tab = open_puzzle(:shepherd, 1)
  take_hint(tab)
  before = saved_in(tab).progress_on(:shepherd)
  tab.click("Faces")
  tab.click(button)
  tab.click("Cancel")
  expect saved_in(tab).progress_on(:shepherd) == before and tally(tab).starts_with("1 of")

  tab.click(button)
  tab.click("Erase")
  after = saved_in(tab).progress_on(:shepherd)
  expect after == Progress { seed: after.seed } and tally(tab).starts_with("0 of")
  expect (after.seed == 1) == (button == "Start over")
  expect (after.seed == Face.shepherd.first_seed) == (button == "First puzzle")
}

test "a pointer left resting on a large face does no harm to a small one" {
  tab = open_game()
  go_to_face(tab, "The Giant")
  click_block(tab, "N18", face: :giant)
  tab.press_in("Faces", "enter")
  tab.press_in(css(".portrait.standing-untouched:first-child"), "enter")
  expect title(tab) == "The Child" and rock_drawn(tab, "H8") == "Hard"
}

test "a face stays Begun once its last label is taken off, though there's nothing left to erase" {
  tab = open_game()
  label(tab, "E1", "Medium")
  tab.click(each("Medium", "Undo"))
  expect tab.is_disabled("Check")
  tab.click("Faces")
  expect tab.texts(css(".portrait small"))[0] == "A first look · Begun"
  tab.click("Start over")
  expect tab.count(role(:dialog)) == 0
  tab.click("Faces")
  expect tab.texts(css(".portrait small"))[0] == "A first look · Not begun"
}
