import ./helpers { over }

test "with no answers the ruler is even, and least certain in the middle" {
  fit = Fit()
  expect fit.ruler == Ruler.even()
  expect fit.least_certain_stage() == 10
}

test "an answer stretches the pair that was chosen, and narrows the uncertainty" {
  early = Fit.of([over((0, 10), (10, 20))])
  late = Fit.of([over((10, 20), (0, 10))])

  // By hand, the middle moves about 0.72 of its first standard deviation, which is near 228.
  expect 655 <= early.ruler.marks[10] <= 675
  expect early.ruler.marks[10] + late.ruler.marks[10] == 1000
  expect early.uncertainty() < Fit().uncertainty()
}

test "a first answer has nothing to contradict, however odd it is" {
  expect Fit().verdict_on(over((0, 1), (1, 20))) == :fits
}

test "each kind of contradiction is named" {
  fit = Fit.of([over((0, 4), (6, 10)), over((6, 10), (12, 16))])
  expect fit.verdict_on(over((12, 16), (6, 10))) == :reverses(1)
  expect fit.verdict_on(over((12, 16), (0, 4))) == :closes_circle
  expect fit.verdict_on(over((18, 20), (0, 12))) == :defies_ruler
  expect fit.verdict_on(over((0, 4), (12, 16))) == :fits
}

test "an answer that leaves no ruler is a contradiction, even by way of one that defied the ruler" {
  var fit = Fit.of([over((0, 10), (10, 20)), over((5, 10), (0, 4)), over((10, 15), (15, 20))])
  fit.record(over((16, 19), (5, 10)))
  fit.record(over((0, 6), (16, 20)))
  expect fit.entries[3..].map(entry => entry.verdict) == [:defies_ruler, :fits]
  expect fit.verdict_on(over((6, 10), (0, 5))) == :leaves_no_ruler
  expect fit.verdict_on(over((0, 5), (6, 10))) == :fits
}

test "one contradiction doesn't make every later answer another" {
  answer = over((0, 10), (10, 20))
  expect Fit.of([answer, answer.reversed()]).verdict_on(over((0, 5), (5, 10))) == :fits
}

fn verdicts_on(answers: [Answer]) -> List<Verdict> {
  Fit.of(answers).entries.map(entry => entry.verdict)
}

test "an answer that doesn't stand isn't reversed by one about other pairs" {
  answer = over((0, 10), (10, 20))
  expect verdicts_on([answer, answer.reversed(), over((0, 9), (9, 20))])
    == [:fits, :reverses(0), :fits]
  expect verdicts_on([answer, over((11, 20), (0, 11)), answer]) == [:fits, :reverses(0), :fits]
}

test "changing an answer back is a reversal too, and widens the uncertainty again" {
  answer = over((0, 10), (10, 20))
  entries = Fit.of([answer, answer.reversed(), answer]).entries
  expect entries.map(entry => entry.verdict) == [:fits, :reverses(0), :reverses(1)]
  expect entries[0].uncertainty < entries[1].uncertainty < entries[2].uncertainty
}

test "a circle is made only of answers that stand" {
  a = (0, 5)
  b = (5, 10)
  c = (10, 15)
  expect verdicts_on([over(a, b), over(b, a), over(c, b), over(a, c)])
    == [:fits, :reverses(0), :fits, :fits]
  expect verdicts_on([over(a, b), over(b, c), over(c, a)]) == [:fits, :fits, :closes_circle]
}

test "a contradictory answer still moves the ruler" {
  answer = over((0, 10), (10, 20))
  torn = Fit.of([answer, answer.reversed()])
  expect torn.contradictions() == 1
  expect torn.ruler.marks[10] < Fit.of([answer]).ruler.marks[10] - 100
}

test "a contradiction still costs certainty after later answers" {
  answer = over((0, 10), (10, 20))
  later: List<Answer> = [over((0, 5), (5, 10)), over((15, 20), (10, 15))]
  steady = Fit.of([answer, answer] + later)
  torn = Fit.of([answer, answer.reversed()] + later)
  expect torn.uncertainty() > steady.uncertainty()
}

test "the numbers stay finite through any answers, given over and over" (answers: List<Answer>) {
  var fit = Fit()
  for turn in 0..min(answers.size * 10, 100) { fit.record(answers[turn % answers.size]) }
  estimate = fit.belief.estimate()
  for stage in 0..=last_stage {
    expect estimate.places[stage].is_finite() and estimate.spread(stage).is_finite()
  }
}
