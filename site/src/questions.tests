import test_tabs { css }
import ./browsing { open_with, shown_question }
import ./helpers { over }
import ./ruler { Ruler }
import ./stages { Part }

// A made-up player, whose steps wander in size from one stage to the next.
fn random_eye(edit rng: random.Rng) -> Ruler {
  var totals: List<F64> = [0.0], log_size = rng.normal() * 0.6
  for stage in 0..last_stage {
    log_size = 0.7 * log_size + 0.45 * rng.normal()
    totals.push(totals[stage] + log_size.exp())
  }

  Ruler(totals.map(total => (1000.0 * total / totals[last_stage]).to_int_clamped()))
}

// A made-up player, who sees each step of one part as this many times any other.
fn watching(part: Part, times: Int) -> Ruler {
  totals = List.filled_by(last_stage + 1, stage => {
    stage + (times - 1) * (stage.clamp(part.start, part.end) - part.start)
  })

  Ruler(totals.map(total => 1000 * total / totals[last_stage]))
}

// Answers as someone would who sees by `eye`, and misjudges by about `noise` levels.
fn play(eye: Ruler, noise: F64, count: Int, edit rng: random.Rng) -> Fit {
  var fit = Fit()
  for _ in 0..count {
    question = next_question(fit)
    lead = F64(question.first.length_on(eye) - question.second.length_on(eye))
    fit.record(question.answer(if lead + noise * rng.normal() > 0.0 { :first } else { :second }))
  }

  fit
}

// These are averages over the players. `error` is in levels, and `covered` is the percentage of
// marks whose margin holds the truth.
data Crowd { error: Int, covered: Int, uncertainty: Int, contradictions: F64 }

// Each player has a random eye, unless they all share one.
fn crowd(players: Int, noise: F64, count: Int, shared_eye: Ruler? = none) -> Crowd {
  var rng = random.new(1)
  var error = 0, covered = 0, uncertainty = 0, contradictions = 0
  for _ in 0..players {
    eye = shared_eye else random_eye(edit rng)
    fit = play(eye, noise, count, edit rng)
    uncertainty += fit.uncertainty()
    contradictions += fit.contradictions()
    for stage in 1..last_stage {
      miss = (fit.ruler.marks[stage] - eye.marks[stage]).abs()
      error += miss
      if miss <= fit.margins[stage] { covered += 1 }
    }
  }

  marks = players * (last_stage - 1)
  Crowd {
    error: error / marks,
    covered: 100 * covered / marks,
    uncertainty: uncertainty / players,
    contradictions: F64(contradictions) / F64(players),
  }
}

test "the first question weighs one side of the middle against the other" {
  question = next_question(Fit())
  expect question.first.shows(10) and question.second.shows(10)
}

test "questions move to the half of the ruler that hasn't been asked about" {
  early: List<Answer> = [
    over((0, 10), (10, 20)), over((9, 20), (0, 8)), over((0, 9), (10, 20)), over((10, 20), (0, 8)),
    over((0, 5), (5, 10)), over((4, 10), (0, 4)), over((0, 3), (3, 6)), over((6, 10), (0, 3)),
  ]
  mirrored = early.map(
    it => over((20 - it.more.to, 20 - it.more.from), (20 - it.less.to, 20 - it.less.from))
  )
  expect Fit.of(early).least_certain_stage() > 11
  expect Fit.of(mirrored).least_certain_stage() < 9
}

test "every fourth question is one whose answer the ruler expects" {
  var rng = random.new(2)
  for count in [3, 7, 27] {
    fit = play(Ruler.even(), 50.0, count, edit rng)
    question = next_question(fit)
    expect fit.belief.estimate().outlook(question.first, question.second).clarity >= 1.3
  }
}

test "the earlier pair comes on both sides" {
  var fit = Fit(), earlier_first = 0
  for _ in 0..30 {
    question = next_question(fit)
    if question.first.from < question.second.from { earlier_first += 1 }
    fit.record(question.answer(:first))
  }

  expect 10 <= earlier_first <= 20
}

test "thirty answers find a careful player's ruler, and its margins hold nine marks in ten" {
  set_time_limit(120s)
  expect crowd(30, 50.0, 0).error > 60
  careful = crowd(30, 50.0, 30)
  expect careful.error <= 25
  expect careful.covered >= 90
  expect careful.uncertainty <= 80
}

test "the margins hold nine marks in ten for players who mostly watch the tail" {
  set_time_limit(120s)
  eye = watching(:tail, 10)
  expect eye.marks[7] == 843
  expect crowd(30, 50.0, 30, shared_eye: eye).covered >= 90
}

test "the margins hold nine marks in ten whichever part a player watches, up to ten times over" {
  set_time_limit(120s)
  eye = watching(each(Part.all), each(2, 5, 10))
  expect crowd(60, 50.0, 30, shared_eye: eye).covered >= 90
}

test "a careful player who keeps judging ends with a better ruler than thirty answers gave" {
  var rng = random.new(5)
  eye = random_eye(edit rng)
  long = play(eye, 50.0, 400, edit rng)
  short = Fit.of(long.entries[..30].map(entry => entry.answer))
  expect total_error(long, eye) < total_error(short, eye)
}

fn total_error(fit: Fit, eye: Ruler) -> Int {
  List.filled_by(last_stage, stage => (fit.ruler.marks[stage] - eye.marks[stage]).abs()).sum()
}

test "however long players go on, their rulers are better than at thirty, and no less certain" {
  set_time_limit(120s)
  noise = each(25.0, 50.0, 80.0)
  (short, longer) = (crowd(12, noise, 30), crowd(12, noise, each(100, 200, 400)))
  expect longer.error < short.error
  expect longer.uncertainty <= short.uncertainty
  expect longer.covered >= 90
}

test "guessing is caught, and gets much wider margins" {
  set_time_limit(120s)
  guessing = crowd(20, 1_000_000.0, 30)
  expect guessing.contradictions >= 6.0
  expect guessing.uncertainty >= 85
}

test "however long they go on, guessers are half again as uncertain as careful players" {
  set_time_limit(120s)
  count = each(30, 100, 400)
  expect 2 * crowd(12, 1_000_000.0, count).uncertainty >= 3 * crowd(12, 50.0, count).uncertainty
}

test "a slip among the saved answers leaves a question that has an answer that fits" {
  fit = Fit.of([
    over((0, 10), (10, 20)), over((11, 20), (0, 6)), over((13, 20), (1, 7)),
    over((15, 19), (5, 14)), over((15, 20), (0, 7)), over((16, 20), (0, 9)),
    over((17, 20), (4, 14)), over((18, 20), (0, 12)),
  ])
  expect not fit.entries[7].verdict.stands()
  expect fit.verdict_on(over((0, 10), (18, 20))) == :fits
  expect next_question(fit).has_fitting_answer(fit)
}

test "every question that's put to guessers and careful players has an answer that fits" {
  set_time_limit(120s)
  var rng = random.new(4)
  (players, noise, count) = each((20, 1_000_000.0, 30), (1, 1_000_000.0, 200), (1, 50.0, 400))
  for _ in 0..players {
    var fit = Fit()
    for entry in play(random_eye(edit rng), noise, count, edit rng).entries {
      expect entry.verdict == :fits or fit.verdict_on(entry.answer.reversed()) == :fits
      fit.record(entry.answer)
    }
  }
}

// Each step is said to be longer than all those before it, so choosing a question's earlier pair is
// a contradiction. A long run of those widens every margin alike, which keeps a tie.
fn cornered_with_a_tie() -> Fit {
  var rng = random.new(6)
  start = Fit.of(List.filled_by(last_stage - 1, i => over((i + 1, i + 2), (0, i + 1))))
  questions = questions_showing(10)
  loop {
    var fit = start
    for _ in 0..300 {
      fit.record(questions[rng.below(questions.size)].answer(:first))
    }

    if fit.margins.count(margin => margin == fit.uncertainty()) == 2 { return fit }
  }
}

fn use_up(edit fit: Fit, stage: Stage) {
  for question in questions_showing(stage) { fit.record(question.answer(:first)) }
}

test "a question with no answer that fits waits until each least certain stage is used up" {
  set_time_limit(120s)
  var fit = cornered_with_a_tie()
  earlier = fit.least_certain_stage()
  later = fit.margins.find_last_where(margin => margin == fit.uncertainty()) else panic("none")
  for stage in [earlier, later] {
    question = next_question(fit)
    expect question.has_fitting_answer(fit) and question.least_certain_stage(fit) == stage
    use_up(edit fit, stage)
  }

  last_resort = next_question(fit)
  expect not last_resort.has_fitting_answer(fit) and last_resort.shows(earlier)
}

test "the red mark moves to the stage that's asked about, once one that ties is used up"
    with test_tabs {
  set_time_limit(120s)
  var fit = cornered_with_a_tie()
  earlier = fit.least_certain_stage()
  use_up(edit fit, earlier)
  tab = open_with(fit.entries.map(entry => entry.answer))
  (first, second) = shown_question(tab)
  red = [first.0, first.1, second.0, second.1].filter(
    stage => tab.count(css(".asking:nth-of-type({stage + 1})")) == 1
  )
  expect red.size == 1 and red[0] != earlier and fit.margins[red[0]] == fit.uncertainty()
}

// Close calls are the hardest case for the search, which would panic here if it went wrong.
test "long rounds of close calls are settled, and some of them leave no ruler" {
  set_time_limit(120s)
  var rng = random.new(3)
  noise = each(30.0, 100.0, 1_000_000.0)
  fit = play(random_eye(edit rng), noise, 200, edit rng)
  expect fit.entries.any(entry => entry.verdict == :leaves_no_ruler)
}
