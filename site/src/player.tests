// What a player does and sees, for the page's tests.
//
// Most tests are played on The Child. Here's each block's rock and the winter it falls in. A star
// marks a date on record, and a capital letter marks a given rock.
//
//        A    B    C    D    E    F    G    H    I
//    1                       m2   m3   m4   m3   s2
//    2                  s1   h5   m6*  m7   s5   s4
//    3             h3*  s3*  h7   h10  m9   s7   s6
//    4             h5   s4*  h5   h9   h11  M10  s8
//    5             h4*  s2        h6*  S8   M11  s10
//    6        m2   h6   s4   h5   h9   S10  M13  M14
//    7   m2   m3   m5   s6   h9   S10  S11  H15  M17
//    8             m2*  m5   h9   S10  S12  H16  M17
//    9                  m4   m7   m9   m11  H14  s13
//   10             m2   m4   m5*  m6   m8   H11  s11
//   11                  s1   s2   s3   m6   s7   s9
//   12                            s2   s4   s6   s8
import json
import test_tabs { BrowserTab, TestColor, css, open_blank_tab, open_tab, wait }
import ./paint/layout { Layout }
import ./rules/faces { Face }
import ./rules/markings { Labels }
import ./rules/samples { cell_of, first_puzzle, right_labels, vein_through }
import ./saving { FaceSave, Progress }

// One block from each vein that isn't given, with its rock.
pub const child_answer: List<(Text, Text)> = [
  ("E1", "Medium"), ("I1", "Soft"), ("D2", "Soft"), ("E2", "Hard"), ("C3", "Hard"), ("F5", "Hard"),
  ("B6", "Medium"), ("D8", "Medium"), ("E9", "Medium"), ("I9", "Soft"), ("D11", "Soft"),
]

pub fn open_game(address: Str = "/", browser: Str = "tab") -> BrowserTab {
  tab = open_tab(address, browser: browser)
  tab.resize(1280, 800)
  wait(100ms)
  tab
}

// Opens a face with the veins that this seed lays.
pub fn open_puzzle(face: Face, seed: Int, labels: Labels = [], browser: Str = "tab") -> BrowserTab {
  tab = open_game(browser: browser)
  tab.store(:local, key_of(face), json.encode(FaceSave { progress: Progress { seed, labels } }))
  tab.store(:local, "stone-face/last-played", json.encode(face))
  tab.reload()
  wait(100ms)
  tab
}

pub fn open_first(face: Face, labels: Labels = [], browser: Str = "tab") -> BrowserTab {
  open_puzzle(face, face.first_seed, labels: labels, browser: browser)
}

// The Wolf with every vein right but one. That's H15, G16 and H16, and it's labeled soft.
pub fn open_wolf_with_h15_wrong() -> BrowserTab {
  puzzle = first_puzzle(:wolf)
  var labels = right_labels(puzzle)
  labels[vein_through(puzzle, "H15")] = :soft
  open_first(:wolf, labels: labels)
}

pub fn open_touch_phone(width: Int, height: Int, pixel_ratio: F64 = 1.0) -> BrowserTab {
  tab = open_blank_tab()
  tab.add_touch_screen()
  tab.resize(width, height, pixel_ratio: pixel_ratio)
  tab.visit("/")
  wait(100ms)
  tab
}

fn key_of(face: Face) -> Text { "stone-face/{face.name}" }

// All that the page has saved. `faces` is in the order of Face.all.
pub data Saved { last_face: Face, faces: List<FaceSave> }

pub fn Saved.of(self, face: Face) -> FaceSave { @faces[Int(face)] }
pub fn Saved.progress_on(self, face: Face) -> Progress { @of(face).progress }

pub fn saved_in(tab: BrowserTab) -> Saved {
  Saved {
    last_face: stored_value<Face>(tab, "stone-face/last-played") else :child,
    faces: Face.all.map(face => {
      stored_value<FaceSave>(tab, key_of(face))
        else FaceSave { progress: Progress { seed: face.first_seed } }
    }),
  }
}

fn stored_value<T: json.Json + Owned>(tab: BrowserTab, key: Str) -> T? {
  json.try_decode<T>(try tab.stored(:local, key)) else panic("the page saves what it can read")
}

// Saves as another tab would. A tab that the browser has frozen doesn't hear of that.
pub fn save_elsewhere(tab: BrowserTab, face: Face, progress: Progress, is_heard: Bool = true) {
  saved = FaceSave { ..saved_in(tab).of(face), progress }
  tab.store(:local, key_of(face), json.encode(saved), is_heard: is_heard)
}

pub data Write { key: Text, text: Text? }

// All that a tab has stored, for `land` to bring to another browser.
pub fn contents(tab: BrowserTab) -> List<Write> {
  tab.stored_keys(:local).map(key => Write { key, text: tab.stored(:local, key) })
}

pub fn land(tab: BrowserTab, writes: [Write]) {
  for write in writes { tab.store(:local, write.key, write.text) }
  wait(100ms)
}

pub fn layout_of(tab: BrowserTab, face: Face) -> Layout {
  box = tab.bounding_box(css("#face"))
  Layout.fit(face.recipe().carving.grid, box.width.round(), box.height.round())
}

// A point in a block such as "C3", measured from the canvas's corner.
pub fn point_in(
  tab: BrowserTab,
  block: Str,
  across: F64,
  down: F64,
  face: Face = :child,
) -> (F64, F64) {
  layout = layout_of(tab, face)
  layout.point(cell_of(layout.grid, block), across, down)
}

pub fn click_block(tab: BrowserTab, block: Str, face: Face = :child) {
  (x, y) = point_in(tab, block, 0.5, 0.5, face: face)
  tab.point_at(css("#face"), x, y)
  tab.pointer_down()
  tab.pointer_up()
}

pub fn label(tab: BrowserTab, block: Str, rock: Str) {
  click_block(tab, block)
  tab.click(rock)
}

pub fn cross_out(tab: BrowserTab, block: Str, rock: Str, face: Face = :child) {
  click_block(tab, block, face: face)
  tab.click("Cross out {rock}")
}

pub fn suppose(tab: BrowserTab, block: Str, rock: Str, face: Face = :child) {
  click_block(tab, block, face: face)
  tab.click("Suppose {rock}")
}

// What the notebook says of a block's vein, such as "labeled soft".
pub fn marking(tab: BrowserTab, block: Str, face: Face = :child) -> Text {
  click_block(tab, block, face: face)
  tab.texts(css(".leaf h3 small")).join("").cut_text(", ").1 else panic("no vein is described")
}

// The headings and sentences of a hint or a check.
pub fn sentences(tab: BrowserTab) -> List<Text> {
  tab.texts(css(".advice :is(h3, h4, .step, .contradiction)"))
}

// Asks for a hint, and presses its "Label it" button.
pub fn take_hint(tab: BrowserTab) {
  tab.click("Hint")
  tab.click(css(".advice > button"))
}

pub fn go_to_face(tab: BrowserTab, name: Str) {
  tab.click("Faces")
  tab.click(css(".portrait strong", text: name))
}

pub fn follow(tab: BrowserTab, address: Str) {
  tab.visit(address)
  wait(100ms)
}

pub fn puzzle_named(tab: BrowserTab) -> Text {
  tab.click("Faces")
  name = tab.texts(css(".open-puzzle h3")).join("")
  tab.click("Close")
  name
}

pub fn standings(tab: BrowserTab) -> List<Text> {
  tab.click("Faces")
  shown = tab.texts(css(".portrait small"))
  tab.click("Close")
  shown
}

pub fn solve_child(tab: BrowserTab) {
  for (block, rock) in child_answer { label(tab, block, rock) }
}

pub fn open_solved_child() -> BrowserTab {
  open_first(:child, labels: right_labels(first_puzzle(:child)))
}

// Leaves open one of the questions that come before a puzzle of The Child is replaced. Only a
// solved face has "New veins". The other ways are asked on the puzzle of this `seed`, with E1
// labeled soft.
pub fn asked_by(way: Str, seed: Int = 1) -> BrowserTab {
  tab = if way == "New veins" {
    open_solved_child()
  } else {
    open_puzzle(:child, seed, labels: [:soft])
  }

  if way == "a link" {
    follow(tab, "/?face=child&puzzle=3")
  } else {
    if way != "New veins" { tab.click("Faces") }
    tab.click(way)
  }

  tab
}

pub fn color_in(
  tab: BrowserTab,
  block: Str,
  across: F64,
  down: F64,
  face: Face = :child,
) -> TestColor {
  wait(50ms)
  (x, y) = point_in(tab, block, across, down, face: face)
  tab.color_at(css("#face"), x, y)
}

// A rough picture of the figure that's written on a block.
pub fn figure(tab: BrowserTab, block: Str) -> List<Bool> {
  List.filled_by(30, spot => {
    color_in(tab, block, 0.42 + 0.04 * F64(spot % 5), 0.38 + 0.05 * F64(spot / 5)).r < 110
  })
}

// Tells what's drawn in a block by its color, away from any marks and over several spots of grain.
pub fn rock_drawn(tab: BrowserTab, block: Str) -> Text {
  spots =
    [(0.25, 0.24), (0.75, 0.24), (0.25, 0.75)].map(((x, y)) => rock_of(color_in(tab, block, x, y)))
  if spots[0] == spots[1] { spots[0] } else { spots[2] }
}

fn rock_of(color: TestColor) -> Text {
  if (color.r - color.b).abs() < 14 and (color.r - color.g).abs() < 8 { return "unlabeled" }
  if color.r > 210 and color.g > 180 and 130 < color.b < 175 { return "Soft" }
  if color.r > 180 and color.g < 150 and color.b < 115 { return "Medium" }
  if 70 < color.r < 120 and 16 < color.g - color.r < 24 and color.b - color.g < 40 { return "Hard" }
  "something else"
}

pub fn supposition(tab: BrowserTab) -> Text { tab.texts(css(".trial p")).join("") }
pub fn title(tab: BrowserTab) -> Text { tab.texts(css(".heading h2")).join("") }
pub fn tally(tab: BrowserTab) -> Text { tab.texts(css(".tally")).join("") }

// Reads a chart, a row at a time. A bar has # for a winter of exposure, ? for a
// winter of doubt, and a dot for a winter under cover.
pub fn chart_rows(tab: BrowserTab, chart: Str = ".ledger") -> List<Text> {
  var rows = List<Text>()
  for row in 2..=tab.count(css("{chart} > div")) {
    cells = "{chart} > div:nth-child({row}) > span"
    texts = tab.texts(css(cells))
    marks = List.filled_by(texts.size - 1, index => {
      match tab.attribute(css("{cells}:nth-child({index + 2})"), "aria-label") else "" {
        "exposed" => "#"
        "perhaps exposed" => "?"
        "covered" => "."
        else => texts[index + 1]
      }
    })

    rows.push("{texts[0]}: {marks.join(" ")}")
  }

  rows
}

pub fn charts_fit(tab: BrowserTab) -> Bool {
  cells = tab.bounding_boxes(css(".ledger > div > span"))
  cells.size == tab.count(css(".ledger > div > span"))
    and cells.all(cell => min(cell.width, cell.height) >= 16.0)
    and not tab.overflows_horizontally(css("html, .ledger, .ledger > div > span"))
}
