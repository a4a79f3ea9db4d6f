import test_tabs { BrowserTab, TestColor, css, role, wait }
import ./player {
  click_block, cross_out, follow, go_to_face, label, layout_of, marking, open_game, open_puzzle,
  puzzle_named, save_elsewhere, saved_in, solve_child, suppose, tally, title,
}
import ./rules/faces { Face }
import ./saving { Progress }

with test_tabs

const site = "https://page.test"
const complaint = "That link isn't a puzzle."

fn fate(tab: BrowserTab, block: Str, face: Face) -> Text {
  click_block(tab, block, face: face)
  tab.texts(css(".fate")).join("")
}

// What's on the clipboard, after the site's own name.
fn copied_link(tab: BrowserTab) -> Text {
  tab.copied()?.strip_prefix(site) else panic("no link to this site was copied")
}

fn copy_from_faces(tab: BrowserTab) -> Text {
  tab.set_clipboard("")
  tab.click("Faces")
  tab.click("Copy link")
  tab.click("Close")
  copied_link(tab)
}

test "Faces names the open puzzle, and its link is the same whatever the work on it" {
  set_time_limit(120s)
  tab = open_game()
  tab.click("Faces")
  expect tab.is_visible("The Child, no. 20") and not tab.is_visible("Copied")
  tab.click("Copy link")
  expect tab.is_visible("Copied") and copied_link(tab) == "/?face=child&puzzle=20"
  expect tab.count(css(".uncopied")) == 0 and tab.count(css(".open-puzzle + .faces")) == 1
  tab.click("Close")

  label(tab, "C3", "Hard")
  expect copy_from_faces(tab) == "/?face=child&puzzle=20" and not tab.is_visible("Copy link")
  tab.click("Undo")
  solve_child(tab)
  tab.set_clipboard("")
  tab.click("Copy link")
  expect tab.is_visible("Copied") and copied_link(tab) == "/?face=child&puzzle=20"
}

test "a link holds nothing else from the page's address" {
  tab = open_game(address: "/?from=mail#top")
  expect copy_from_faces(tab) == "/?face=child&puzzle=20"
}

// The color at the middle of each cell and just inside its top and left, where a date, a seam or an
// outline would be.
fn picture(tab: BrowserTab, face: Face) -> List<TestColor> {
  layout = layout_of(tab, face)
  wait(100ms)
  List.filled_by(layout.grid.size(), cell => cell).flat_map(cell => {
    [(0.5, 0.5), (0.14, 0.6), (0.5, 0.02)].map(((across, down)) => {
      (x, y) = layout.point(cell, across, down)
      tab.color_at(css("#face"), x, y)
    })
  })
}

test "the link to new veins opens the same puzzle in another browser" {
  set_time_limit(120s)
  mine = open_game()
  go_to_face(mine, "The Hermit")
  mine.click("Faces")
  mine.click("Lay new veins")
  theirs = open_game(address: copy_from_faces(mine), browser: "friend")
  number = saved_in(mine).progress_on(:hermit).seed
  expect number != Face.hermit.first_seed and puzzle_named(mine) == "The Hermit, no. {number}"
  expect puzzle_named(theirs) == puzzle_named(mine) and tally(theirs) == tally(mine)
  expect picture(theirs, :hermit) == picture(mine, :hermit)
}

type NoClipboard {}

NoClipboard is Copier {
  fn write(self, _text: Str) -> Copier.write { :refused }
}

test "a link that the browser won't copy is shown, until the puzzle changes"
    with Copier = NoClipboard {} {
  set_time_limit(120s)
  tab = open_game(address: "/?face=giant&puzzle=999999999")
  tab.resize(320, 568)
  tab.click("Faces")
  tab.click("Copy link")
  expect tab.texts(css(".uncopied code")) == ["{site}/?face=giant&puzzle=999999999"]
  expect not tab.is_visible("Copied") and not tab.overflows_horizontally(css("html, dialog"))

  save_elsewhere(tab, :giant, Progress { seed: 1 })
  expect tab.is_visible("The Giant, no. 1") and tab.count(css(".uncopied")) == 0
}

test "a puzzle that no link could open has none to copy" {
  tab = open_puzzle(:child, each(-1, 1_000_000_000))
  tab.click("Faces")
  expect tab.is_disabled("Copy link")
}

test "Faces opens with the number and Copy link in view, above the present portrait" {
  set_time_limit(120s)
  tab = open_game(address: "/?face=giant&puzzle=999999999")
  (width, height) = each((320, 568), (390, 800), (844, 420), (1280, 800))
  tab.resize(width, height)
  tab.click("Faces")
  wait(500ms)
  row = tab.bounding_box(css(".open-puzzle"))
  expect row.y >= tab.bounding_box(role(:dialog)).y
  expect row.y + row.height <= tab.bounding_box(css(".portrait[aria-current=true]")).y
}

test "a link opens its puzzle, which is then the face's own" {
  set_time_limit(120s)
  tab = open_game(address: "/?face=wolf&puzzle=41")
  expect title(tab) == "The Wolf" and tally(tab) == "0 of 21 veins labeled"
  expect ["H4", "D9", "I9"].map(block => fate(tab, block, :wolf))
    == ["H4 fell in winter 2.", "D9 fell in winter 5.", "I9 fell in winter 10."]
  expect not tab.is_visible(complaint)

  follow(tab, "/")
  expect puzzle_named(tab) == "The Wolf, no. 41"
  tab.click("Faces")
  expect tab.is_enabled("First puzzle")
}

test "a reload shows what was last played, and not the link again" {
  set_time_limit(120s)
  tab = open_game(address: "/?puzzle=3&face=child&from=mail")
  expect puzzle_named(tab) == "The Child, no. 3" and tally(tab) == "0 of 12 veins labeled"
  expect copy_from_faces(tab) == "/?face=child&puzzle=3"
  expect fate(tab, "F1", :child) == "F1 fell in winter 2." and tab.address() == "/"
  tab.click("Faces")
  tab.click("First puzzle")
  tab.reload()
  expect puzzle_named(tab) == "The Child, no. 20" and tally(tab) == "0 of 11 veins labeled"
}

test "the least and the greatest numbers open, and so does one with leading zeros" {
  set_time_limit(120s)
  tab = open_game(address: "/?face=child&puzzle=0")
  expect tally(tab) == "0 of 11 veins labeled" and fate(tab, "B6", :child) == "B6 fell in winter 1."
  follow(tab, "/?face=giant&puzzle=999999999")
  expect tally(tab) == "0 of 30 veins labeled"
    and fate(tab, "N3", :giant) == "N3 fell in winter 12."
  follow(tab, "/?face=queen&puzzle=007")
  expect puzzle_named(tab) == "The Queen, no. 7" and tally(tab) == "0 of 19 veins labeled"
}

test "a bad link says so once, and changes nothing" {
  set_time_limit(120s)
  query = each(
    "face=wolf",
    "puzzle=41",
    "face=dragon&puzzle=41",
    "face=wolf&puzzle=",
    "face=wolf&puzzle=-1",
    "face=wolf&puzzle=4.5",
    "face=wolf&puzzle=1000000000",
  )

  tab = open_game(address: "/?{query}")
  expect tab.is_visible(complaint) and tab.stored_keys(:local).is_empty()
  expect puzzle_named(tab) == "The Child, no. 20"
  tab.reload()
  expect not tab.is_visible(complaint)
  go_to_face(tab, "The Wolf")
  expect puzzle_named(tab) == "The Wolf, no. 5"
}

test "a bad link's notice waits until its tab is shown, and leaves the tools clear" {
  tab = open_game()
  tab.hide()
  follow(tab, "/?face=wolf")
  wait(1m)
  tab.show()
  wait(1s)
  expect tab.is_visible(complaint)
  expect not tab.bounding_box(css(".toast")).overlaps(tab.bounding_box(css(".tools")))
}

test "an address with no link in it is left alone" {
  tab = open_game(address: "/?from=mail")
  expect title(tab) == "The Child" and not tab.is_visible(complaint)
  expect tab.address() == "/?from=mail"
}

test "a link to a face's own puzzle keeps the work on it, and asks nothing" {
  set_time_limit(120s)
  tab = open_game()
  label(tab, "E1", "Medium")
  suppose(tab, "C3", "soft")
  tab.click("Check")
  before = saved_in(tab).progress_on(:child)
  go_to_face(tab, "The Queen")
  follow(tab, "/?face=child&puzzle=20")
  expect tab.count(role(:dialog)) == 0 and tally(tab) == "2 of 11 veins labeled"
  expect saved_in(tab).progress_on(:child) == before and saved_in(tab).last_face == :child
}

test "a link to another puzzle asks before it erases work, and declining changes nothing" {
  set_time_limit(120s)
  tab = open_game()
  lost = each("labels", "labels and crosses")
  if lost == "labels" { label(tab, "E1", "Medium") } else { cross_out(tab, "E1", "soft") }
  last_played = each("The Child", "The Queen")
  go_to_face(tab, last_played)
  before = saved_in(tab)

  follow(tab, "/?face=child&puzzle=3")
  expect tab.is_visible("Erase your {lost} on The Child?")
  expect tab.is_visible("The link opens no. 3 in place of no. 20, which you've begun.")
  tab.click("Cancel")
  expect title(tab) == last_played and saved_in(tab) == before and tab.address() == "/"

  // A reload is no answer, so the question comes back.
  follow(tab, "/?face=child&puzzle=3")
  tab.reload()
  expect saved_in(tab) == before
  tab.click("Erase")
  expect tally(tab) == "0 of 12 veins labeled" and tab.address() == "/"
  expect saved_in(tab).progress_on(:child) == Progress { seed: 3 }
    and saved_in(tab).last_face == :child
}

test "a link asks nothing for a label that was taken off again, or for another face's work" {
  set_time_limit(120s)
  tab = open_game()
  label(tab, "E1", "Medium")
  follow(tab, "/?face=wolf&puzzle=41")
  expect title(tab) == "The Wolf" and tab.count(role(:dialog)) == 0
  go_to_face(tab, "The Child")
  expect marking(tab, "E1") == "labeled medium"
  tab.click("Medium")
  follow(tab, "/?face=child&puzzle=3")
  expect tally(tab) == "0 of 12 veins labeled" and tab.count(role(:dialog)) == 0
}

test "a link asks before it replaces a solved puzzle, and the face stays solved" {
  set_time_limit(120s)
  tab = open_game()
  solve_child(tab)
  follow(tab, "/?face=child&puzzle=3")
  tab.click("Erase")
  expect tally(tab) == "0 of 12 veins labeled" and saved_in(tab).of(:child).standing() == :solved
}
