fn step(from: Size, to: Size) -> Mark { Mark { span: Span { from, to }, shape: :step } }

fn outline(marks: [Mark]) -> List<(Size, Size, Size)> {
  cluster(marks, 10).map(it => (it.span.from, it.span.to, it.marks.size))
}

test "marks are together until there's room for a line between them" {
  expect outline([step(0, 20), step(29, 35)]) == [(0, 35, 2)]
  expect outline([step(0, 20), step(30, 35)]) == [(0, 20, 1), (30, 35, 1)]
}

test "a mark inside another's blind stretch doesn't shorten it" {
  expect outline([step(105, 110), step(5, 10), step(0, 100)]) == [(0, 110, 3)]
}

test "no marks make no clusters" { expect outline([]).is_empty() }

test "a clear span stops at the nearest mark, or at its limit" {
  marks = [step(10, 30), step(50, 55), step(90, 95)]
  expect clear_before(marks, 50, 0) == Span { from: 30, to: 50 }
  expect clear_before(marks, 50, 40) == Span { from: 40, to: 50 }
  expect clear_after(marks, 55, 200) == Span { from: 55, to: 90 }
  expect clear_after(marks, 55, 60) == Span { from: 55, to: 60 }
}

test "nothing is clear from inside a mark" {
  expect clear_before([step(10, 30)], 20, 0).size() == 0
  expect clear_after([step(10, 30)], 20, 99).size() == 0
}
