const two_mirrors = [Mirror { at: 1000, peak: -5 }, Mirror { at: 1700, peak: -6 }]

test "an echo is at a multiple of its source's distance" {
  expect explain(2004, -20, two_mirrors, 5)
    == Echo { first: 1000, turn: 0, again: 1000, bounces: 1 }
  expect explain(3000, -20, two_mirrors, 5)
    == Echo { first: 1000, turn: 0, again: 1000, bounces: 2 }
  expect explain(2006, -20, two_mirrors, 5) is none
}

test "light can bounce between two connectors" {
  expect explain(2400, -20, two_mirrors, 5)
    == Echo { first: 1700, turn: 1000, again: 1700, bounces: 1 }
  expect explain(2700, -20, two_mirrors, 5)
    == Echo { first: 1700, turn: 0, again: 1000, bounces: 1 }
}

test "an echo needs a source that's brighter than itself" {
  expect explain(2000, -5, two_mirrors, 5) is none
  expect explain(2000, -20, [], 5) is none
}

test "a weak reflection only echoes with the help of a strong one" {
  weak = Mirror { at: 1700, peak: -6, is_strong: false }
  expect explain(2700, -20, [Mirror { at: 1000, peak: none }, weak], 5) is not none
  expect explain(3400, -20, [Mirror { at: 1000, peak: none }, weak], 5) is none
}
