import test_tabs { css }
import ./player { click_block, open_game, tally }

with test_tabs

test "How to play explains crosses and trials, and lists their keys" {
  tab = open_game()
  tab.click("How to play")
  for words in [
    "Crossing out a second rock labels the vein with the third.",
    "Drop puts back every label and cross as it was.",
    "Hatched rock has changed in a trial.",
    "Cross out soft",
    "Suppose it's hard",
    "Rule out the supposed rock",
  ] {
    expect tab.has_text(css("dialog"), words)
  }
}

test "How to play explains links" {
  tab = open_game()
  tab.click("How to play")
  expect tab.has_text(css("dialog"), "Every puzzle has a number and a link. Press Copy link")
}

test "the keys do nothing to the face while the help is open" {
  tab = open_game()
  click_block(tab, "E1")
  tab.click("How to play")
  expect tab.is_visible("How stone wears")
  tab.press("m")
  tab.press("escape")
  expect tally(tab) == "0 of 11 veins labeled" and not tab.is_visible("How stone wears")
}
