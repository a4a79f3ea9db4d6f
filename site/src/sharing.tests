import test_tabs { BrowserTab, css, role, wait }
import ./player {
  click_block, cross_out, go_to_face, label, marking, open_game, save_elsewhere, saved_in,
  solve_child, suppose, tally, title,
}
import ./rules/faces { Face }
import ./saving { Progress }

with test_tabs

const complaint = "That link isn't a puzzle."

fn follow(tab: BrowserTab, address: Str) {
  tab.visit(address)
  wait(100ms)
}

fn fate(tab: BrowserTab, block: Str, face: Face) -> Text {
  click_block(tab, block, face: face)
  tab.texts(css(".fate")).join("")
}

test "a link opens its puzzle, which is then the face's own" {
  set_time_limit(120s)
  tab = open_game(address: "/?face=wolf&puzzle=41")
  expect title(tab) == "The Wolf" and tally(tab) == "0 of 21 veins labeled"
  expect ["H4", "D9", "I9"].map(block => fate(tab, block, :wolf))
    == ["H4 fell in winter 2.", "D9 fell in winter 5.", "I9 fell in winter 10."]
  expect not tab.is_visible(complaint)

  follow(tab, "/")
  expect title(tab) == "The Wolf" and saved_in(tab).progress_on(:wolf).seed == 41
  tab.click("Faces")
  expect tab.is_enabled("First puzzle")
}

test "a reload shows what was last played, and not the link again" {
  set_time_limit(120s)
  tab = open_game(address: "/?puzzle=3&face=child&from=mail")
  expect title(tab) == "The Child" and tally(tab) == "0 of 12 veins labeled"
  expect fate(tab, "F1", :child) == "F1 fell in winter 2." and tab.address() == "/"
  tab.click("Faces")
  tab.click("First puzzle")
  tab.reload()
  expect title(tab) == "The Child" and tally(tab) == "0 of 11 veins labeled"
}

test "the least and the greatest numbers open, and so does one with leading zeros" {
  set_time_limit(120s)
  tab = open_game(address: "/?face=child&puzzle=0")
  expect tally(tab) == "0 of 11 veins labeled" and fate(tab, "B6", :child) == "B6 fell in winter 1."
  follow(tab, "/?face=giant&puzzle=999999999")
  expect tally(tab) == "0 of 30 veins labeled"
    and fate(tab, "N3", :giant) == "N3 fell in winter 12."
  follow(tab, "/?face=queen&puzzle=007")
  expect title(tab) == "The Queen" and tally(tab) == "0 of 19 veins labeled"
}

test "a bad link says so once, and changes nothing" {
  set_time_limit(120s)
  query = each(
    "face=wolf",
    "puzzle=41",
    "face=dragon&puzzle=41",
    "face=wolf&puzzle=",
    "face=wolf&puzzle=-1",
    "face=wolf&puzzle=4.5",
    "face=wolf&puzzle=1000000000",
  )

  tab = open_game(address: "/?{query}")
  expect tab.is_visible(complaint) and tab.stored_keys(:local).is_empty()
  expect title(tab) == "The Child" and tally(tab) == "0 of 11 veins labeled"
  tab.reload()
  expect not tab.is_visible(complaint)
}

test "a bad link's notice waits until its tab is shown, and leaves the tools clear" {
  tab = open_game()
  tab.hide()
  follow(tab, "/?face=wolf")
  wait(1m)
  tab.show()
  wait(1s)
  expect tab.is_visible(complaint)
  expect not tab.bounding_box(css(".toast")).overlaps(tab.bounding_box(css(".tools")))
}

test "an address with no link in it is left alone" {
  tab = open_game(address: "/?from=mail")
  expect title(tab) == "The Child" and not tab.is_visible(complaint)
  expect tab.address() == "/?from=mail"
}

test "a link to a face's own puzzle keeps the work on it, and asks nothing" {
  set_time_limit(120s)
  tab = open_game()
  label(tab, "E1", "Medium")
  suppose(tab, "C3", "soft")
  tab.click("Check")
  before = saved_in(tab).progress_on(:child)
  go_to_face(tab, "The Queen")
  follow(tab, "/?face=child&puzzle=20")
  expect tab.count(role(:dialog)) == 0 and tally(tab) == "2 of 11 veins labeled"
  expect saved_in(tab).progress_on(:child) == before and saved_in(tab).last_face == :child
}

test "a link to another puzzle asks before it erases work, and declining changes nothing" {
  set_time_limit(120s)
  tab = open_game()
  lost = each("labels", "labels and crosses")
  if lost == "labels" { label(tab, "E1", "Medium") } else { cross_out(tab, "E1", "soft") }
  last_played = each("The Child", "The Queen")
  go_to_face(tab, last_played)
  before = saved_in(tab)

  follow(tab, "/?face=child&puzzle=3")
  expect tab.is_visible("Erase your {lost} on The Child?")
  expect tab.is_visible("The link opens no. 3 in place of no. 20, which you've begun.")
  tab.click("Cancel")
  expect title(tab) == last_played and saved_in(tab) == before and tab.address() == "/"

  // A reload is no answer, so the question comes back.
  follow(tab, "/?face=child&puzzle=3")
  tab.reload()
  expect saved_in(tab) == before
  tab.click("Erase")
  expect tally(tab) == "0 of 12 veins labeled" and tab.address() == "/"
  expect saved_in(tab).progress_on(:child) == Progress { seed: 3 }
    and saved_in(tab).last_face == :child
}

test "a link asks nothing for a label that was taken off again, or for another face's work" {
  set_time_limit(120s)
  tab = open_game()
  label(tab, "E1", "Medium")
  follow(tab, "/?face=wolf&puzzle=41")
  expect title(tab) == "The Wolf" and tab.count(role(:dialog)) == 0
  go_to_face(tab, "The Child")
  expect marking(tab, "E1") == "labeled medium"
  tab.click("Medium")
  follow(tab, "/?face=child&puzzle=3")
  expect tally(tab) == "0 of 12 veins labeled" and tab.count(role(:dialog)) == 0
}

test "a link asks before it replaces a solved puzzle, and the face stays solved" {
  set_time_limit(120s)
  tab = open_game()
  solve_child(tab)
  follow(tab, "/?face=child&puzzle=3")
  tab.click("Erase")
  expect tally(tab) == "0 of 12 veins labeled" and saved_in(tab).standing(:child) == :solved
}

test "a link erases no label that its tab hasn't seen, and asks again if it has to" {
  set_time_limit(120s)
  tab = open_game()
  label(tab, "D2", "Soft")
  follow(tab, "/?face=child&puzzle=3")
  theirs = Progress { seed: each(20, 3), labels: [:hard] }
  save_elsewhere(tab, :child, theirs, is_heard: false)
  tab.click("Erase")
  expect saved_in(tab).progress_on(:child) == theirs
  expect tab.is_visible("Erase") == (theirs.seed == 20)
}

test "a tab that's open on the same face follows a link that another opens" {
  set_time_limit(120s)
  one = open_game()
  one.click("Hint")
  other = open_game(address: "/?face=child&puzzle=3")
  expect tally(one) == "0 of 12 veins labeled" and tally(other) == tally(one)
  expect one.count(css(".advice")) == 0
}

test "a link opens when nothing can be saved" {
  set_time_limit(120s)
  tab = open_game()
  if each(true, false) { go_to_face(tab, "The Queen") }
  tab.set_storage_full(true)
  follow(tab, "/?face=wolf&puzzle=41")
  expect title(tab) == "The Wolf" and tally(tab) == "0 of 21 veins labeled"
  expect saved_in(tab).progress_on(:wolf).seed == 5
}
