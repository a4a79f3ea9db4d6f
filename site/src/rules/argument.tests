import ./samples { ledge }

test "the true labels never clash, and nor does a blank face" {
  survey = ledge([:soft, :hard], [0, 1, 2, 3])
  expect find_clash(survey, Markings.without_crosses([:soft, :hard])) is none
  expect find_clash(survey, Markings.without_crosses([none, none])) is none
}

test "a clash names the first block to go wrong" {
  survey = ledge([:soft, :hard], [0, 1, 2, 3])
  too_soon =
    find_clash(survey, Markings.without_crosses([:soft, :medium])) else panic("there's no clash")
  expect too_soon.pace == :slowest and too_soon.steps.map(it => (it.cell, it.fall)) == [(2, 3)]

  too_late =
    find_clash(survey, Markings.without_crosses([:hard, :soft])) else panic("there's no clash")
  expect too_late.pace == :fastest and too_late.steps.map(it => (it.cell, it.fall)) == [(0, 3)]
}

test "a cross clashes with no label, if it leaves only rocks that the record rules out" {
  survey = ledge([:soft, :hard], [0, 1, 2, 3])
  too_late = find_clash(survey, Markings { labels: [none, none], crosses: [:soft] })
    else panic("there's no clash")
  expect too_late.pace == :fastest and too_late.steps.map(it => (it.cell, it.fall)) == [(0, 2)]

  too_soon = find_clash(survey, Markings { labels: [none, none], crosses: [none, :hard] })
    else panic("there's no clash")
  expect too_soon.pace == :slowest and too_soon.steps.map(it => (it.cell, it.fall)) == [(2, 3)]
  expect find_clash(survey, Markings { labels: [none, none], crosses: [:hard, :soft] }) is none
}
