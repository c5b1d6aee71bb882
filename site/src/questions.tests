import test_tabs { css, open_tab }
import ./browsing { open_with, pick, shown_question }
import ./helpers { over }
import ./ruler { Ruler }
import ./simulated_players { play, random_eye }

test "the first question weighs one side of the middle against the other" {
  question = next_question(Fit())
  expect question.first.shows(10) and question.second.shows(10)
}

test "questions move to the half of the ruler that hasn't been asked about" {
  early: List<Answer> = [
    over((0, 10), (10, 20)), over((9, 20), (0, 8)), over((0, 9), (10, 20)), over((10, 20), (0, 8)),
    over((0, 5), (5, 10)), over((4, 10), (0, 4)), over((0, 3), (3, 6)), over((6, 10), (0, 3)),
  ]
  mirrored = early.map(
    it => over((20 - it.more.to, 20 - it.more.from), (20 - it.less.to, 20 - it.less.from))
  )
  expect Fit.of(early).least_certain_stage() > 11
  expect Fit.of(mirrored).least_certain_stage() < 9
}

test "every fourth question is one whose answer the ruler expects" {
  var rng = random.new(2)
  for count in [3, 7, 27] {
    fit = play(Ruler.even(), 50.0, count, edit rng)
    question = next_question(fit)
    expect fit.belief.estimate().outlook(question.first, question.second).clarity >= 1.3
  }
}

test "the earlier pair comes on both sides" {
  var fit = Fit(), earlier_first = 0
  for _ in 0..30 {
    question = next_question(fit)
    if question.first.from < question.second.from { earlier_first += 1 }
    fit.record(question.answer(:first))
  }

  expect 10 <= earlier_first <= 20
}

test "a player who always chooses the earlier pair gets 11 repeats in 30 questions" {
  var fit = Fit()
  for _ in 0..30 {
    question = next_question(fit)
    fit.record(
      question.answer(if question.first.from < question.second.from { :first } else { :second })
    )
  }

  expect Set.of(fit.entries.map(entry => entry.answer)).size == 30 - 11
}

test "a slip among the saved answers leaves a question that has an answer that fits" {
  fit = Fit.of([
    over((0, 10), (10, 20)), over((11, 20), (0, 6)), over((13, 20), (1, 7)),
    over((15, 19), (5, 14)), over((15, 20), (0, 7)), over((16, 20), (0, 9)),
    over((17, 20), (4, 14)), over((18, 20), (0, 12)),
  ])
  expect not fit.entries[7].verdict.stands()
  expect fit.verdict_on(over((0, 10), (18, 20))) == :fits
  expect next_question(fit).has_fitting_answer(fit)
}

test "every question that's put to guessers and careful players has an answer that fits" {
  set_time_limit(120s)
  var rng = random.new(4)
  (players, noise, count) = each((20, 1_000_000.0, 30), (1, 1_000_000.0, 200), (1, 50.0, 400))
  for _ in 0..players {
    var fit = Fit()
    for entry in play(random_eye(edit rng), noise, count, edit rng).entries {
      expect entry.verdict == :fits or fit.verdict_on(entry.answer.reversed()) == :fits
      fit.record(entry.answer)
    }
  }
}

// Each step is said to be longer than all those before it, so choosing a question's earlier pair is
// a contradiction. A long run of those widens every margin alike, which keeps a tie.
fn cornered_with_a_tie() -> Fit {
  var rng = random.new(6)
  start = Fit.of(List.filled_by(last_stage - 1, i => over((i + 1, i + 2), (0, i + 1))))
  questions = questions_showing(10)
  loop {
    var fit = start
    for _ in 0..300 {
      fit.record(questions[rng.below(questions.size)].answer(:first))
    }

    if fit.margins.count(margin => margin == fit.uncertainty()) == 2 { return fit }
  }
}

fn use_up(edit fit: Fit, stage: Stage) {
  for question in questions_showing(stage) { fit.record(question.answer(:first)) }
}

test "a question with no answer that fits waits until each least certain stage is used up" {
  set_time_limit(120s)
  var fit = cornered_with_a_tie()
  earlier = fit.least_certain_stage()
  later = fit.margins.find_last_where(margin => margin == fit.uncertainty()) else panic("none")
  for stage in [earlier, later] {
    question = next_question(fit)
    expect question.has_fitting_answer(fit) and question.least_certain_stage(fit) == stage
    use_up(edit fit, stage)
  }

  last_resort = next_question(fit)
  expect not last_resort.has_fitting_answer(fit) and last_resort.shows(earlier)
}

test "the red mark moves to the stage that's asked about, once one that ties is used up"
    with test_tabs {
  set_time_limit(120s)
  var fit = cornered_with_a_tie()
  earlier = fit.least_certain_stage()
  use_up(edit fit, earlier)
  tab = open_with(fit.entries.map(entry => entry.answer))
  (first, second) = shown_question(tab)
  red = [first.0, first.1, second.0, second.1].filter(
    stage => tab.count(css(".asking:nth-of-type({stage + 1})")) == 1
  )
  expect red.size == 1 and red[0] != earlier and fit.margins[red[0]] == fit.uncertainty()
}

test "after eight careless clicks, the next question still has an answer that fits" with test_tabs {
  set_time_limit(120s)
  feedback = [1, 2].map(last => {
    tab = open_tab("/", browser: "ending in {last}")
    for number in [1, 2, 1, 2, 1, 1, 2, 2, last] { pick(tab, number) }
    tab.texts(css(".feedback"))[0]
  })

  expect feedback.has("There's no right answer. If it's close, go with your first impression.")
}
