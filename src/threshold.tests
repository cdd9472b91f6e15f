fn needed(typed: Str, total: Size) -> Int? { (try Threshold.read(typed)).needed(total) }

test "a fraction is never rounded in a motion's favor" {
  expect needed("2/3", 99) == 66 and needed("2/3", 100) == 67
  expect needed("3/4", 0) == 0 and needed("1/1", 7) == 7 and needed("any", 500) == 0
  expect needed("33333333333333334/70000000000000000", 21) == 11
}

test "half, more than half and half plus one are three rules" {
  expect needed("1/2", 100) == 50 and needed("1/2", 101) == 51
  expect needed(">1/2", 100) == 51 and needed(">1/2", 101) == 51
  expect needed("1/2+1", 100) == 51 and needed("1/2+1", 101) == 52
}

test "a threshold is shown as it can be typed" {
  words = each("any number", "at least 3/4", "more than 1/2", "1/2 plus one")
  expect Threshold.read(words)?.text() == words
  expect Threshold.read(" At Least 2 / 3 ") == Threshold.read(">=2/3")
}

test "what isn't an exact, reachable fraction is refused" {
  expect Threshold.read(
    each("", "half", "0.66", "66%", "2", "1/0", "0/0", "3/2", "-1/2", ">1/1", "2/2+1")
  ) is none
}

test "no text makes the parser panic" (typed: Text) { _ = Threshold.read(typed) }
