import ./model { visit }

test "a join retracts both visits, and doesn't mention the others" {
  before = [visit(0, 0, 1), visit(100, 110, 2), visit(170, 175, 3), visit(300, 300, 1)]
  after = [visit(0, 0, 1), visit(100, 175, 6), visit(300, 300, 1)]
  expect between(before, after) == Corrections {
    retracted: [visit(100, 110, 2), visit(170, 175, 3)],
    added: [visit(100, 175, 6)],
  }
}

test "a visit is corrected even if only its count changes" {
  expect between([visit(0, 10, 2)], [visit(0, 10, 3)])
    == Corrections { retracted: [visit(0, 10, 2)], added: [visit(0, 10, 3)] }
}

test "a new visit retracts nothing" {
  expect between([visit(100, 100, 1)], [visit(0, 0, 1), visit(100, 100, 1)])
    == Corrections { retracted: [], added: [visit(0, 0, 1)] }
}
