import ./samples { ledge }

// Each refutation as its rock, and the block and the fall of each step.
fn outline(deduction: Deduction?) -> List<(Rock, List<(Int, Int)>)> {
  found = deduction else return []
  found.refutations.map(it => (it.rock, it.argument.steps.map(step => (step.cell, Int(step.fall)))))
}

test "a dated block forces its own vein, and medium takes an argument from each side" {
  deduction = Inquiry(ledge([:medium, :hard], [0]), [none, none], 1).deduce(0)
  expect deduction?.rock == :medium
  expect outline(deduction) == [(:soft, [(0, 1)]), (:hard, [(0, 3)])]
}

test "an outline forces a vein once the one in front of it is known" {
  survey = ledge([:soft, :hard], [])
  expect Inquiry(survey, [none, none], 1).deduce(1) is none
  expect outline(Inquiry(survey, [:soft, none], 1).deduce(1)) == [(:medium, [(2, 3)])]
}

test "a date behind a vein forces it, but only by a longer argument" {
  // C1 is hard and fell in winter 4, which needs B1 gone by winter 2.
  survey = ledge([:soft, :hard], [2])
  expect Inquiry(survey, [none, :hard], 1).deduce(0) is none
  expect outline(Inquiry(survey, [none, :hard], 2).deduce(0)) == [(:medium, [(1, 3), (2, 5)])]
}

test "solving carries on from what it finds, and stops where the record does" {
  expect solve(ledge([:soft, :hard], [0]), [none, none], 1) == [:soft, :hard]
  expect solve(ledge([:soft, :hard], []), [none, none], 3) == [none, none]
}
