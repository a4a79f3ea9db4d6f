import ./samples { explanations, ledge }

test "a block without a date is known only by the outlines that it's inside" {
  survey = ledge([:soft, :hard], [1])
  expect survey.dated_blocks() == [1] and survey.date(1) == 2
  expect survey.record[0] == Span { earliest: 1, latest: 3 }
  expect survey.record[3] == Span { earliest: 4, latest: 6 }
}

test "a block that falls in an outline's own winter is left out of that outline" {
  outlines = Outlines { first: 3, second: 6 }
  expect outlines.band(3).latest == 3 and outlines.band(4).earliest == 4
  expect outlines.band(6).latest == 6 and outlines.band(7).earliest == 7
}

test "a date tells apart rocks that the outlines can't" {
  fitting = explanations(ledge([:soft, :hard], [])).map(it => it.falls)
  expect fitting == [[1, 2, 4, 5], [2, 3, 4, 4], [2, 3, 5, 6]]
  expect explanations(ledge([:soft, :hard], [0])).map(it => it.falls) == [[1, 2, 4, 5]]
}
