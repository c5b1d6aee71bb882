import ./helpers { over }

test "an answer is reversed by its opposite, and by anything stronger than that" {
  first = over((0, 6), (10, 14))
  expect over((10, 14), (0, 6)).reverses(first)
  expect over((11, 13), (0, 8)).reverses(first)
}

test "a repeat isn't a reversal, and nor is choosing a pair that has grown" {
  first = over((0, 6), (10, 14))
  expect not first.reverses(first)
  expect not over((10, 15), (0, 6)).reverses(first)
  expect not over((10, 14), (1, 6)).reverses(first)
}

test "A over B and B over C make a circle with C over A, in whichever order they came" {
  a = (0, 4)
  b = (6, 10)
  c = (12, 16)
  expect over(c, a).closes_circle([over(a, b), over(b, c)])
  expect over(c, a).closes_circle([over(b, c), over(a, b)])
  expect not over(a, c).closes_circle([over(a, b), over(b, c)])
  expect not over(c, a).closes_circle([over(a, b), over(c, b)])
  expect not over(c, a).closes_circle([])
}

test "a circle can pass through a pair that lies inside another" {
  earlier = [over((0, 4), (5, 11)), over((6, 10), (12, 18))]
  expect over((13, 16), (0, 5)).closes_circle(earlier)
  expect not over((13, 19), (0, 5)).closes_circle(earlier)
}

test "answers that are all read off one ruler never make a circle" (asked: List<Answer>) {
  ruler = Ruler(List.filled_by(21, stage => stage * stage * 5 / 2))
  var earlier = List<Answer>()
  for pairs in asked {
    lead = pairs.more.length_on(ruler) - pairs.less.length_on(ruler)
    if lead == 0 { continue }
    answer = if lead > 0 { pairs } else { pairs.reversed() }
    expect not answer.closes_circle(earlier)
    earlier.push(answer)
  }
}
