import ./samples { ledge }

test "with nothing labeled, each block's span runs from all soft to all hard, within the record" {
  estimate = Estimate.of(ledge([:soft, :hard], []), [none, none])
  expect estimate.earliest == [1, 2, 4, 4]
  expect estimate.latest == [3, 3, 5, 6]
}

test "a label dates its own blocks, and narrows those behind them" {
  estimate = Estimate.of(ledge([:soft, :hard], []), [:soft, none])
  expect estimate.span(0).date() == 1 and estimate.span(1).date() == 2
  expect estimate.span(2).date() == 4
}
