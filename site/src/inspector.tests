import test_tabs { css, wait }
import ./player { chart_rows, charts_fit, click_block, go_to_face, open_first, open_game }
import ./rules/estimate { Estimate }
import ./rules/markings { Markings }
import ./rules/puzzle { Puzzle }
import ./rules/samples { first_puzzle }

with test_tabs

test "a dated block's chart counts its exposed sides up to the winter that it fell" {
  tab = open_game()
  click_block(tab, "C3")
  expect tab.texts(css(".leaf h3")) == ["Block C3 in a vein of 4, unlabeled"]
  expect tab.texts(css(".fate")) == ["C3 fell in winter 3."]
  expect chart_rows(tab) == [
    "Top open air: # # #",
    "Left open air: # # #",
    "Right D3 falls in 3: . . .",
    "Bottom C4 falls in 4–5: . . .",
    "Wear: 2 4 6",
  ]
  expect tab.texts(css(".total .marked")) == ["6"]
  expect tab.texts(css(".limits")) == [
    "So its hardness is more than its wear after winter 2, and no more than its wear after winter 3.",
  ]
}

test "a label turns a neighbor's doubtful winters into certain ones" {
  tab = open_game()
  click_block(tab, "D3")
  expect chart_rows(tab)[0] == "Top D2 falls by 3: . ? ?"
  expect chart_rows(tab)[4..] == ["Wear, at least: 0 0 0", "Wear, at most: 0 1 2"]

  tab.click("Soft")
  expect chart_rows(tab)[0] == "Top D2 falls in 1: . # #"
  expect chart_rows(tab)[4..] == ["Wear: 0 1 2"]
}

test "a block without a date is described by the outlines" {
  tab = open_game()
  for (block, fate) in [
    ("E1", "E1 was gone from the outline of winter 3."),
    ("G1", "G1 stood in the outline of winter 3, and was gone by winter 6."),
    ("I7", "I7 stood in the outline of winter 6."),
  ] {
    click_block(tab, block)
    expect tab.texts(css(".fate")) == [fate]
  }

  expect tab.texts(css(".leaf h3")) == ["Block I7 in a vein of 6, given as medium"]
  expect chart_rows(tab)[2] == "Right the mountain: . . . . . ."
}

test "a buried block's chart skips its idle winters, and still marks the right one" {
  tab = open_game()
  go_to_face(tab, "The Queen")
  click_block(tab, "E9", face: :queen)
  expect tab.texts(css(".winters span")) == ["Winter", "3", "4", "5", "6", "7", "8"]
  expect tab.texts(css(".winters .marked")) == ["8"]
  expect tab.count(css(".total .marked")) == 2 and tab.count(css(".total .marked:last-child")) == 2
}

test "the totals on a long chart don't run into one another" {
  set_time_limit(120s)
  tab = open_first(:giant)
  tab.resize(1024, 700)
  wait(100ms)
  click_block(tab, "G2", face: :giant)
  last_total = css(".total:last-child > :last-child")
  expect tab.texts(last_total) == ["33"] and not tab.overflows_horizontally(last_total)
}

// One block for each length of chart that the puzzle has.
fn blocks_by_chart_length(puzzle: Puzzle) -> List<Text> {
  estimate = Estimate.of(puzzle.survey, Markings.without_crosses(puzzle.givens))
  var blocks = Map<Int, Text>()
  for cell, fall in puzzle.answer.falls {
    if fall == 0 { continue }
    blocks[Chart.of_block(puzzle.survey, estimate, cell).winters.size] =
      puzzle.survey.grid().name(cell)
  }

  blocks.values()
}

test "every figure and note fits its place, on a chart of any length in a window of any width" {
  set_time_limit(120s)
  tab = open_first(:giant)
  tab.resize(each(320, 390, 840, 1280), 800)
  wait(100ms)
  blocks = blocks_by_chart_length(first_puzzle(:giant))
  expect blocks.size >= 10
  for block in blocks {
    click_block(tab, block, face: :giant)
    expect tab.has_text(css(".leaf h3"), "Block {block} ")
    expect charts_fit(tab)
    tab.press("i")
    expect charts_fit(tab)
  }
}

test "a given block's page says why it's given" {
  tab = open_game()
  click_block(tab, "G7")
  expect tab.texts(css(".leaf h3")) == ["Block G7 in a vein of 6, given as soft"]
  expect tab.is_visible("This vein is given, since no date or outline could settle its rock.")
}

test "the key's date is worded as a sample" {
  expect open_game().has_text(css(".map-key"), "A sample date. A block marked 3 fell in winter 3.")
}
