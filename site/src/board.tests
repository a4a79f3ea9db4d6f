// Reads the player's evidence back from the canvas.
import test_tabs { BrowserTab, TestColor, css, open_blank_tab, wait }
import ./paint/brush { Lettering, Pen }
import ./paint/layout { Layout }
import ./player {
  chart_rows, click_block, color_in, cross_out, figure, label, layout_of, open_first, open_game,
  open_puzzle, point_in, rock_drawn, save_elsewhere, suppose, tally, title,
}
import ./rules/faces { Face }
import ./rules/grid { Side }
import ./rules/puzzle { Puzzle }
import ./rules/samples { cell_of, first_puzzle, right_labels, trial_at, vein_through }
import ./rules/weather { Rock }
import ./saving { Progress }

with test_tabs

test "the face starts with only its given rock showing" {
  tab = open_game()
  expect tally(tab) == "0 of 11 veins labeled" and tab.is_disabled("Soft")
  drawn = ["E1", "D6", "G7", "I7", "H8"].map(block => rock_drawn(tab, block))
  expect drawn == ["unlabeled", "unlabeled", "Soft", "Medium", "Hard"]
}

test "a label colors its whole vein and no other, and a second press takes it off" {
  tab = open_game()
  label(tab, "E1", "Medium")
  expect ["F1", "G3", "I1"].map(block => rock_drawn(tab, block))
    == ["Medium", "Medium", "unlabeled"]
  expect tally(tab) == "1 of 11 veins labeled"
  tab.click("Medium")
  expect rock_drawn(tab, "G3") == "unlabeled" and tally(tab) == "0 of 11 veins labeled"
}

test "the dated blocks have a plaque, and their neighbors don't" {
  tab = open_game()
  for block in ["F2", "C3", "D3", "D4", "C5", "F5", "C8", "E10"] {
    expect color_in(tab, block, 0.27, 0.5).r < 40
  }

  for block in ["E2", "C4", "D5", "D10"] { expect color_in(tab, block, 0.27, 0.5).r > 100 }
}

type NoInk {}

NoInk is Lettering {
  fn write(self, _pen: Pen, _text: Str, _x: F64, _y: F64) {}
}

data Writing { text: Text, x: F64, y: F64 }

// What the latest picture says. Each picture begins with the name of column A.
fn writings() -> List<Writing> {
  wait(50ms)
  var written = List<Writing>()
  for call in Lettering.write.calls {
    if call.args.text == "A" { written.clear() }
    written.push(Writing { text: call.args.text, x: call.args.x, y: call.args.y })
  }

  written
}

// The writing on each block, such as "C3=3".
fn dates_written(tab: BrowserTab, face: Face) -> List<Text> {
  layout = layout_of(tab, face)
  writings().filter_map(it => "{layout.grid.name(try layout.cell_at(it.x, it.y))}={it.text}")
}

test "The Giant's dates are written in full" with Lettering = NoInk {} {
  set_time_limit(120s)
  tab = open_first(:giant)
  expect dates_written(tab, :giant).join(" ")
    == "K1=4 M1=4 E3=3 H3=9 E5=2 I9=10 C11=4 E12=5 G12=11 D16=2"
}

test "every face shows the true date on each dated block, and gives no other away"
    with Lettering = NoInk {} {
  set_time_limit(120s)
  face = each(Face.all)
  puzzle = Puzzle.make(face.recipe(), 999_999_999)
  expect dates_written(open_puzzle(face, 999_999_999), face) == puzzle.survey.dated_blocks()
    .map(cell => "{puzzle.survey.grid().name(cell)}={puzzle.answer.falls[cell]}")
}

test "a label pencils in its dates, and a wrong one never hides a date on record"
    with Lettering = NoInk {} {
  tab = open_game()
  label(tab, "E1", "Medium")
  expect dates_written(tab, :child)[..4] == ["E1=2", "F1=3", "G1=4", "H1=3"]
  label(tab, "C3", "Soft")
  expect dates_written(tab, :child).filter(it => it.starts_with("C3")) == ["C3=3"]
}

test "the README's first vein works out as it's shown there" with Lettering = NoInk {} {
  tab = open_game()
  expect title(tab) == "The Child" and tally(tab) == "0 of 11 veins labeled"
  expect dates_written(tab, :child).has("C3=3")
  click_block(tab, "C3")
  expect tab.is_visible("C3 fell in winter 3.")
  expect chart_rows(tab) == [
    "Top open air: # # #",
    "Left open air: # # #",
    "Right D3 falls in 3: . . .",
    "Bottom C4 falls in 4–5: . . .",
    "Wear: 2 4 6",
  ]

  tab.click("Hard")
  expect ["C3", "C4", "C5", "C6"].all(block => rock_drawn(tab, block) == "Hard")
  expect tally(tab) == "1 of 11 veins labeled" and dates_written(tab, :child).has("C4=5")
}

test "a label pencils in no date that its rock couldn't have fallen on" with Lettering = NoInk {} {
  tab = open_game()

  // H1 was gone by winter 3. A hard H1 would have lasted until winter 4 or 5, depending on I1.
  label(tab, "H1", "Hard")
  expect dates_written(tab, :child)[..4] == ["E1=3", "F1=5", "G1=4", "F2=6"]
}

test "late in a game, every penciled date is written in full" with Lettering = NoInk {} {
  set_time_limit(120s)
  puzzle = first_puzzle(:giant)
  labels = right_labels(puzzle, left_out: ["F1"])
  written = dates_written(open_first(:giant, labels: labels), :giant)
  grid = puzzle.survey.grid()
  truth = List.filled_by(grid.size(), cell => "{grid.name(cell)}={puzzle.answer.falls[cell]}")
  expect written.filter(it => not truth.has(it)).is_empty()
  expect written.any(it => it.ends_with("=12"))
}

test "each column and row has the name that the notebook calls it by" with Lettering = NoInk {} {
  layout = layout_of(open_game(), :child)
  columns = writings().filter(it => it.y > layout.bottom())
  rows = writings().filter(it => it.x > layout.right())
  expect columns.size == 9 and rows.size == 12
  for column in columns {
    for row in rows {
      cell = layout.cell_at(column.x, row.y) else panic("a name is beside no block")
      expect layout.grid.name(cell) == column.text + row.text
    }
  }
}

// How far a figure has to be from the next, if the next one's plaque isn't to cover it.
const figure_room = 16.0

test "on a phone held sideways, one date doesn't cover another" with Lettering = NoInk {} {
  set_time_limit(120s)
  tab = open_first(:hermit)
  tab.resize(740, 360)
  wait(100ms)
  expect dates_written(tab, :hermit).join(" ").ends_with("J14=10 J15=9")
  [nine, ten, ..] = writings().reversed() else panic("both dates are written")
  expect nine.y - ten.y >= figure_room
}

test "on every face and in any window, each figure has room, and is on the canvas"
    with Lettering = NoInk {} {
  set_time_limit(120s)
  face = each(Face.all)
  tab = open_first(face)
  for (width, height) in [(320, 480), (568, 260), (832, 400), (844, 300), (1200, 340)] {
    tab.resize(width, height)
    wait(100ms)
    (written, canvas) = (writings(), tab.bounding_box(css("#face")))
    for index, one in written {
      expect 4.0 <= one.x <= canvas.width - 4.0 and 4.0 <= one.y <= canvas.height - 4.0

      // A penciled date sits up to half a pixel lower than a plaque's.
      expect written[..index].all(
        it => max((it.x - one.x).abs(), (it.y - one.y).abs()) >= figure_room - 0.5
      )
    }
  }
}

fn differences(one: [Bool], other: [Bool]) -> Int {
  List.filled_by(one.size, spot => one[spot] != other[spot]).count(differs => differs)
}

test "blocks that fall in the same winter show the same figure, on record or in pencil" {
  set_time_limit(120s)
  tab = open_game()
  three = figure(tab, "C3")
  expect figure(tab, "D3") == three and figure(tab, "D4") != three

  expect not figure(tab, "F1").has(true)
  label(tab, "G3", "Medium")
  penciled_three = figure(tab, "F1")

  // Each block's own grain shows through the edge of a penciled stroke, and can tip a spot there.
  expect differences(figure(tab, "H1"), penciled_three) <= 1
  expect differences(figure(tab, "E1"), penciled_three) >= 5
}

// How many pixels lie between the ends of the figure on one of The Giant's plaques.
fn figure_width(tab: BrowserTab, block: Str) -> Int {
  (x, y) = point_in(tab, block, 0.5, 0.5, face: :giant)
  inked = List.filled_by(18, index => index - 9).filter(across => {
    [-3.0, 0.0, 3.0].any(down => tab.color_at(css("#face"), x + F64(across), y + down).r > 140)
  })

  inked[inked.size - 1] - inked[0]
}

test "in real ink, a date of two digits is wider than a date of one" {
  set_time_limit(120s)
  tab = open_first(:giant)
  nine = figure_width(tab, "H3")
  expect figure_width(tab, "I9") > nine + 3 and figure_width(tab, "G12") > nine + 3
}

// The color at a point that's `depth` inside one side of a block, and `along` that side.
fn color_by_side(
  tab: BrowserTab,
  layout: Layout,
  cell: Int,
  side: Side,
  depth: F64,
  along: F64,
) -> TestColor {
  (x, y) = match side {
    :top => layout.point(cell, along, depth)
    :left => layout.point(cell, depth, along)
    :right => layout.point(cell, 1.0 - depth, along)
    :bottom => layout.point(cell, along, 1.0 - depth)
  }

  tab.color_at(css("#face"), x, y)
}

// Names the sides of The Child's blocks that pass a test, such as "C3 top".
fn sides_where(passes: fn(Int, Side) -> Bool) -> List<Text> {
  carving = Face.child.recipe().carving
  var found = List<Text>()
  for cell, is_stone in carving.is_stone {
    for side in Side.all {
      if is_stone and passes(cell, side) { found.push("{carving.grid.name(cell)} {side.name}") }
    }
  }

  found
}

test "a seam is drawn wherever a vein ends, and nowhere else" {
  set_time_limit(120s)
  (tab, veins) = (open_game(), first_puzzle(:child).survey.veins)
  layout = layout_of(tab, :child)
  drawn = sides_where((cell, side) => color_by_side(tab, layout, cell, side, 0.02, 0.5).r < 40)
  expect drawn == sides_where((cell, side) => {
    veins.at(cell) != veins.at(veins.grid.neighbor(cell, side) else return true)
  })
}

// The sides of The Child's blocks that were still standing, and open to the air, after this winter.
fn true_outline(winter: Int) -> List<Text> {
  puzzle = first_puzzle(:child)
  falls = puzzle.answer.falls
  sides_where((cell, side) => {
    if falls[cell] <= winter { return false }
    falls[puzzle.survey.grid().neighbor(cell, side) else return side is :top | :left] <= winter
  })
}

test "each outline is drawn along every side that it should be, and no other" {
  set_time_limit(120s)
  tab = open_game()
  layout = layout_of(tab, :child)

  // One of these spots is sure to be on a dash, and one in a gap between dashes.
  spots = [0.3, 0.4, 0.5, 0.6, 0.7]
  winter = each(3, 6)
  drawn = sides_where((cell, side) => spots.any(along => {
    color = color_by_side(tab, layout, cell, side, 0.14, along)
    color.g > 220 and color.b > 235 and (color.r > 200) == (winter == 3)
  }))

  expect drawn == true_outline(winter)
}

// The test above only tells the two lines apart. This holds each to its own color, and finds no
// trace of a line just outside it.
test "the first outline is white and the second blue, inside the rock that outlasted each" {
  tab = open_game()

  // G1 falls in winter 4, just after the first outline, and F1 in winter 3.
  first = color_in(tab, "G1", 0.14, 0.5)
  expect first.r > 240 and first.b > 240 and color_in(tab, "F1", 0.14, 0.5).r < 210

  // C3 is dated winter 3, so the first outline passes below it.
  expect color_in(tab, "C3", 0.14, 0.25).r < 210 and color_in(tab, "C4", 0.5, 0.14).r > 240

  // E9 falls in winter 7, just after the second, and D7 in winter 6.
  second = color_in(tab, "E9", 0.14, 0.6)
  expect second.r < 110 and second.b > 220 and color_in(tab, "D7", 0.14, 0.6).b < 200
}

test "just the blocks of the given veins are pinned" {
  (tab, puzzle) = (open_game(), first_puzzle(:child))
  layout = layout_of(tab, :child)
  for cell in 0..layout.grid.size() {
    vein = puzzle.survey.veins.at(cell) else continue
    (x, y) = layout.point(cell, 0.76, 0.76)
    is_pinned = tab.color_at(css("#face"), x, y) == TestColor { r: 255, g: 248, b: 232, a: 255 }
    expect is_pinned == (puzzle.givens[vein] is not none)
  }
}

test "a hint or a clash dims the rock, and leaves the dates and outlines as they were" {
  set_time_limit(120s)
  tab = open_game()
  label(tab, "B6", "Hard")

  // These are on E10's plaque and its rim, on the first outline, and on the second.
  spots = [("E10", 0.27, 0.5), ("E10", 0.185, 0.5), ("G1", 0.14, 0.5), ("E9", 0.14, 0.6)]
  before = spots.map(((block, x, y)) => color_in(tab, block, x, y))
  expect before[1].r > 220 and before[2].r > 240 and before[3].b > 220
  rock = color_in(tab, "G1", 0.5, 0.5)

  tab.click(each("Hint", "Check"))
  expect color_in(tab, "G1", 0.5, 0.5).r < rock.r - 50
  for index, (block, x, y) in spots {
    // The edge of a line lets a little of the rock through.
    expect (color_in(tab, block, x, y).g - before[index].g).abs() <= 8
  }
}

test "a penciled date on dimmed rock is written in light ink" {
  set_time_limit(120s)
  tab = open_game()
  (block, rock) = each(("F1", "Medium"), ("D11", "Soft"))
  label(tab, block, rock)
  click_block(tab, "C3")
  tab.click("Hint")
  across = List.filled_by(21, spot => color_in(tab, block, 0.3 + 0.02 * F64(spot), 0.53).b)
  expect across[0] < 110 and across.any(blue => blue > 200)
}

// The crosses on the face, such as "C4=S".
fn crosses_written(tab: BrowserTab, face: Face) -> List<Text> {
  dates_written(tab, face).filter(it => not it[it.size - 1].is_digit())
}

test "the face shows which rock is crossed out, until a label hides it" with Lettering = NoInk {} {
  set_time_limit(120s)
  tab = open_game()
  (rock, initial) = each(("soft", "S"), ("medium", "M"), ("hard", "H"))
  cross_out(tab, "E1", rock)
  expect crosses_written(tab, :child) == ["E1={initial}"]
  tab.click(if rock == "hard" { "Soft" } else { "Hard" })
  expect crosses_written(tab, :child).is_empty()
  tab.press("backspace")
  expect crosses_written(tab, :child) == ["E1={initial}"]
}

test "a cross can pencil a date on a labeled block, though a hint sets it aside"
    with Lettering = NoInk {} {
  set_time_limit(120s)
  tab = open_first(:queen)
  before = dates_written(tab, :queen)
  cross_out(tab, "F4", "soft", face: :queen)
  expect dates_written(tab, :queen).size == before.size + 1
  click_block(tab, "E1", face: :queen)
  tab.click("Hard")
  expect dates_written(tab, :queen).has("G4=9")
  if each(true, false) { cross_out(tab, "F4", "soft", face: :queen) } else { tab.click("Hint") }
  expect not dates_written(tab, :queen).any(it => it.starts_with("G4="))
}

test "on a small phone, every vein's cross is written once, clear of every date"
    with Lettering = NoInk {} {
  set_time_limit(120s)

  // In this puzzle of The Queen, both blocks of E13's vein are dated.
  (face, seed) = each((Face.giant, Face.giant.first_seed), (Face.queen, 158))
  givens = Puzzle.make(face.recipe(), seed).givens
  tab = open_puzzle(face, seed)
  tab.resize(320, 480)
  save_elsewhere(tab, face, Progress { seed, crosses: List.filled(givens.size, some(Rock.medium)) })
  wait(100ms)
  written = writings().filter(it => it.y < layout_of(tab, face).bottom())
  (crosses, dates) = (written.filter(it => it.text == "M"), written.filter(it => it.text != "M"))
  expect crosses.size == givens.count(given => given is none)
  for cross in crosses {
    expect dates.all(date => (date.x - cross.x).hypot(date.y - cross.y) >= 13.0)
  }
}

test "a supposition pencils in its dates, and ruling it out rubs them out"
    with Lettering = NoInk {} {
  set_time_limit(120s)
  tab = open_first(:queen)
  recorded = dates_written(tab, :queen)
  suppose(tab, "E11", "soft", face: :queen)
  expect dates_written(tab, :queen).filter(it => not recorded.has(it))
    == ["C11=1", "D11=2", "E11=4"]
  tab.click("Rule it out")
  expect dates_written(tab, :queen).filter(it => not recorded.has(it)) == ["C11=S"]
  tab.click("Suppose hard")
  expect dates_written(tab, :queen).filter(it => not recorded.has(it))
    == ["C11=2", "D11=4", "E11=8"]
}

fn lightness(color: TestColor) -> Int { (3 * color.r + 6 * color.g + color.b) / 10 }

// Whether a line across a block, near its top, meets stripes that differ by lightness alone.
fn is_hatched(tab: BrowserTab, block: Str, face: Face = :child) -> Bool {
  wait(50ms)
  (layout, (x, y)) = (layout_of(tab, face), point_in(tab, block, 0.25, 0.1, face: face))
  line = List.filled_by(12, spot => {
    lightness(tab.color_at(css("#face"), x + layout.block * 0.04 * F64(spot), y))
  })

  (line.max() else 0) - (line.min() else 0) > 50
}

test "just what a trial has changed is hatched, until it's kept" {
  set_time_limit(120s)
  tab = open_game()
  label(tab, "C3", "Hard")
  label(tab, "B6", "Medium")
  label(tab, "D11", "Soft")
  cross_out(tab, "E9", "soft")
  cross_out(tab, "I9", "hard")
  suppose(tab, "E1", "medium")
  label(tab, "C3", "Soft")
  label(tab, "D2", "Soft")
  cross_out(tab, "E9", "hard")
  cross_out(tab, "I1", "hard")
  label(tab, "D11", "Soft")
  tab.press("escape")
  tab.point_at(css("#face"), 5.0, 400.0)

  // Each of these is in another vein, and has no outline along its top.
  changed: List<Text> = ["E1", "C3", "D2", "G10", "I1", "D11"]
  blocks = changed + ["B6", "I10", "F7"]
  expect blocks.filter(block => is_hatched(tab, block)) == changed
  tab.press("k")
  expect blocks.filter(block => is_hatched(tab, block)).is_empty()
}

// The color of each date's plaque, and of the first outline on the left of each block that has it.
fn record_in_ink(tab: BrowserTab, puzzle: Puzzle) -> List<TestColor> {
  wait(100ms)
  (layout, survey) = (layout_of(tab, :giant), puzzle.survey)
  var colors = survey.dated_blocks().map(cell => color_by_side(tab, layout, cell, :top, 0.12, 0.5))
  for cell, span in survey.record {
    left = survey.grid().neighbor(cell, :left) else continue
    if survey.record[left].earliest <= survey.outlines.first < span.earliest {
      colors.push(color_by_side(tab, layout, cell, :left, 0.14, 0.5))
    }
  }

  colors
}

test "on The Giant at 320 pixels, hatching shows without color, and no mark covers the record" {
  set_time_limit(120s)
  puzzle = first_puzzle(:giant)
  tab = open_first(:giant)
  tab.resize(320, 640, pixel_ratio: 3.0)
  before = record_in_ink(tab, puzzle)
  expect before.size > 25

  // F1's vein comes first, so it gets the label. Every other vein has a cross.
  rock = each(Rock.all)
  save_elsewhere(tab, :giant, Progress {
    seed: Face.giant.first_seed,
    labels: [rock],
    crosses: List.filled(puzzle.givens.size, some(rock)),
    trial: trial_at(:giant, "F1", rock),
  })

  expect record_in_ink(tab, puzzle) == before
  expect is_hatched(tab, "F1", face: :giant) and is_hatched(tab, "C12", face: :giant)
  tab.press("k")
  expect not is_hatched(tab, "F1", face: :giant) and not is_hatched(tab, "C12", face: :giant)
}

fn is_outline(color: TestColor) -> Bool { color.g > 220 and color.b > 235 }

// The sides of a block along which an outline shows.
fn outlined(tab: BrowserTab, face: Face, block: Str) -> List<Side> {
  wait(100ms)
  layout = layout_of(tab, face)
  cell = cell_of(layout.grid, block)
  Side.all.filter(side => {
    [0.3, 0.4, 0.5, 0.6, 0.7].any(
      along => is_outline(color_by_side(tab, layout, cell, side, 0.14, along))
    )
  })
}

test "a block that stands alone in an outline keeps all four sides of it under a ring" {
  set_time_limit(120s)
  (seed, block, winter) = each((27, "B7", 3), (25, "D6", 6))
  tab = open_puzzle(:child, seed)
  expect outlined(tab, :child, block) == Side.all
  click_block(tab, block)
  expect outlined(tab, :child, block) == Side.all
  tab.click("Hint")
  expect tab.is_visible("But {block} stood in the outline of winter {winter}.")
  expect outlined(tab, :child, block) == Side.all
}

// Which spots in one of The Giant's blocks have the dark ink of a penciled date.
fn pencil_strokes(tab: BrowserTab, block: Str) -> List<Bool> {
  wait(100ms)
  (size, (x, y)) = (layout_of(tab, :giant).block, point_in(tab, block, 0.1, 0.3, face: :giant))
  List.filled_by(33 * 9, spot => {
    (across, down) = (0.025 * F64(spot % 33), 0.05 * F64(spot / 33))
    tab.color_at(css("#face"), x + size * across, y + size * down)
      == TestColor { r: 42, g: 28, b: 20, a: 255 }
  })
}

test "a check's ring leaves the outline that it quotes, and the penciled date, whole" {
  set_time_limit(120s)
  tab = open_first(:giant)
  (width, height) = each((1280, 800), (320, 568))
  tab.resize(width, height, pixel_ratio: 3.0)
  click_block(tab, "I9", face: :giant)
  for key in ["s", "escape"] { tab.press(key) }
  tab.hover("Hint")
  twelve = pencil_strokes(tab, "J9")
  expect twelve.count(it => it) > 10 and outlined(tab, :giant, "J9").has(:left)

  tab.click("Check")
  expect tab.is_visible("But J9 stood in the outline of winter 12.")
  expect outlined(tab, :giant, "J9").has(:left) and pencil_strokes(tab, "J9") == twelve
}

test "a chosen block's ring shows on every side, even past a plaque on a small phone" {
  set_time_limit(120s)
  tab = open_first(:giant)
  (width, height) = each((1280, 800), (320, 568))
  tab.resize(width, height, pixel_ratio: 3.0)
  wait(100ms)
  (layout, puzzle) = (layout_of(tab, :giant), first_puzzle(:giant))
  for cell in puzzle.survey.dated_blocks()
      + puzzle.survey.veins.blocks(vein_through(puzzle, "F1")) {
    click_block(tab, layout.grid.name(cell), face: :giant)
    wait(50ms)
    ringed = Side.all.filter(
      side => [0.0, -0.05, -0.12].any(depth => [0.5, 0.2, 0.8, 0.05, 0.95].any(along => {
        color_by_side(tab, layout, cell, side, depth, along)
          == TestColor { r: 255, g: 210, b: 63, a: 255 }
      }))
    )

    expect ringed == Side.all
  }
}

test "a resting pointer lightens its vein and no other, and chooses nothing" {
  tab = open_game()
  blocks = ["C4", "C6", "D5", "C7"]
  before = blocks.map(block => color_in(tab, block, 0.5, 0.5))
  (x, y) = point_in(tab, "C3", 0.5, 0.5)
  tab.point_at(css("#face"), x, y)
  after = blocks.map(block => color_in(tab, block, 0.5, 0.5))
  expect lightness(after[0]) > lightness(before[0]) and lightness(after[1]) > lightness(before[1])
  expect after[2..] == before[2..]
  expect tab.is_visible("Choose a block to see its winters.") and tab.is_disabled("Soft")
}

fn pictures_painted() -> Int { Lettering.write.calls.count(call => call.args.text == "A") }

// A color from each cell in The Child's top two rows, which lose a block in each of winters 1 to 6.
fn rough_picture(tab: BrowserTab) -> List<TestColor> {
  layout = layout_of(tab, :child)
  List.filled_by(2 * layout.grid.width, cell => color_by_side(tab, layout, cell, :top, 0.25, 0.25))
}

test "with reduced motion, the film is one still picture for each winter"
    with Lettering = NoInk {} {
  set_time_limit(120s)
  tab = open_blank_tab()
  tab.set_reduced_motion(true)
  tab.resize(1280, 800)
  tab.visit("/")
  wait(100ms)
  before = pictures_painted()
  var shown: List<List<TestColor>> = [rough_picture(tab)]
  tab.click("Play the winters")
  for _ in 0..40 {
    wait(200ms)
    if pictures_painted() - before == shown.size { shown.push(rough_picture(tab)) }
  }

  expect pictures_painted() - before == 6 and Set.of(shown).size == 7
  expect tab.texts(css(".reading > *")) == ["Winter 6", "37 blocks"]

  // Each is what the usual film shows once it has stopped, with no snow or block in the air.
  usual = open_game(browser: "usual")
  usual.set_frame_rate(4)
  for winter, picture in shown {
    usual.type("Winter", "{winter}")
    wait(2s)
    expect rough_picture(usual) == picture
  }
}
