import ./markings { Labels }
import ./samples { ledge }

test "with nothing labeled, each block's span runs from all soft to all hard, within the record" {
  estimate = Estimate.of(ledge([:soft, :hard], []), Markings.without_crosses([none, none]))
  expect estimate.earliest == [1, 2, 4, 4]
  expect estimate.latest == [3, 3, 5, 6]
}

test "a label dates its own blocks, and narrows those behind them" {
  estimate = Estimate.of(ledge([:soft, :hard], []), Markings.without_crosses([:soft, none]))
  expect estimate.span(0).date() == 1 and estimate.span(1).date() == 2
  expect estimate.span(2).date() == 4
}

// A block with no penciled date is given as 0.
fn penciled_dates(labels: Labels) -> List<Int> {
  survey = ledge([:soft, :hard], [])
  estimate = Estimate.of(survey, Markings.without_crosses(labels))
  List.filled_by(4, cell => Int(estimate.penciled_date(survey, labels, cell) else 0))
}

test "only labeled blocks get a penciled date, even one that the outlines rule out" {
  expect penciled_dates([:soft, none]) == [1, 2, 0, 0]
  expect penciled_dates([:soft, :hard]) == [1, 2, 4, 5]
  expect penciled_dates([:soft, :soft]) == [1, 2, 2, 2]
}

test "crossing out soft or hard narrows one end of each span, and medium narrows nothing" {
  survey = ledge([:medium, :hard], [])
  open = Estimate.of(survey, Markings.without_crosses([none, none]))
  expect open.span(0) == Span { earliest: 1, latest: 3 }
  expect Estimate.of(survey, Markings { labels: [none, none], crosses: [:soft] }).span(0)
    == Span { earliest: 2, latest: 3 }
  expect Estimate.of(survey, Markings { labels: [none, none], crosses: [:hard] }).span(0)
    == Span { earliest: 1, latest: 2 }
  expect Estimate.of(survey, Markings { labels: [none, none], crosses: [:medium, :medium] }) == open
}

test "a cross under a label counts for nothing" {
  survey = ledge([:soft, :hard], [])
  labels: Labels = [each(Rock.all), none]
  expect Estimate.of(survey, Markings { labels, crosses: [each(Rock.all)] })
    == Estimate.of(survey, Markings.without_crosses(labels))
}
