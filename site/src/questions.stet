// Choosing the next comparison.
import random
import ./answers { Answer, Pair }
import ./belief { Outlook }
import ./fit { Fit }
import ./stages { Stage, last_stage }

// Neighboring stages are too alike to be worth weighing.
const fewest_steps = 2

// The questions that teach the most are close calls, on which a guess looks just like a judgment.
// So every fourth is one whose answer the ruler thinks it knows, and guessing gets found out.
const check_interval = 4
const check_clarity = 1.3

// A question's worth is multiplied by this for each of its pairs that was shown lately.
const staleness = 0.6
const recent_answers = 6

pub type Choice = first | second

pub data Question { first: Pair, second: Pair }
  where first.to <= second.from or second.to <= first.from

pub fn Question.shows(self, stage: Int) -> Bool { @first.shows(stage) or @second.shows(stage) }

fn Question.swapped(self) -> Question { Question { first: @second, second: @first } }

pub fn Question.answer(self, choice: Choice) -> Answer {
  claim (result.more, result.less)
    == if choice == :first { (@first, @second) } else { (@second, @first) }

  match choice {
    :first => Answer { more: @first, less: @second }
    :second => Answer { more: @second, less: @first }
  }
}

// Of the four shapes, this is the one whose margin is widest, or the earliest of those that tie.
pub fn Question.least_certain_stage(self, fit: Fit) -> Stage {
  claim @shows(result)
  claim every stage: Stage {
    if @shows(stage) { fit.margins[stage] <= fit.margins[result] }
  }

  stages: List<Stage> = [@first.from, @first.to, @second.from, @second.to]
  stages.sorted().max_by(stage => fit.margins[stage]) else panic("there are four")
}

fn Question.has_fitting_answer(self, fit: Fit) -> Bool {
  claim result == @is_fair(fit)

  fit.verdict_on(@answer(:first)) == :fits or fit.verdict_on(@answer(:second)) == :fits
}

// Claims use this in place of `has_fitting_answer`, whose search isn't proved to return.
spec fn Question.is_fair(self, fit: Fit) -> Bool {
  fit.would_fit(@answer(:first)) or fit.would_fit(@answer(:second))
}

spec fn Question.has_enough_steps(self) -> Bool {
  @first.steps() >= fewest_steps and @second.steps() >= fewest_steps
}

spec fn Question.may_be_asked(self, fit: Fit) -> Bool {
  @has_enough_steps() and any stage: Stage {
    @shows(stage) and every margin in fit.margins { margin <= fit.margins[stage] }
  }
}

pub fn next_question(fit: Fit) -> Question {
  // One of the four shapes is a stage whose margin is as wide as any.
  claim any stage in [result.first.from, result.first.to, result.second.from, result.second.to] {
    every margin in fit.margins { margin <= fit.margins[stage] }
  }

  // The player can get it right, unless that's so of no question that could have been asked.
  claim every other: Question {
    if other.may_be_asked(fit) and other.is_fair(fit) { result.is_fair(fit) }
  }

  best = best_question(fit)

  // The sides are shuffled so that a favorite side can't bend the ruler. The seed is the question's
  // number, so that a reload asks the same thing.
  var rng = random.new(fit.entries.size)
  if rng.chance(0.5) { best.swapped() } else { best }
}

// Several stages may be least certain. Each is tried before a question is asked that has no answer
// that fits.
fn best_question(fit: Fit) -> Question {
  claim any stage: Stage {
    result.shows(stage) and fit.margins[stage] == fit.uncertainty()
  }

  claim result.is_fair(fit) or every it: Question {
    if it.may_be_asked(fit) { not it.is_fair(fit) }
  }

  for stage in 0..=last_stage {
    invariant every it: Question, earlier: Stage {
      if earlier < stage
          and fit.margins[earlier] == fit.uncertainty()
          and it.is_listed_under(earlier) {
        not it.is_fair(fit)
      }
    }

    if fit.margins[stage] < fit.uncertainty() { continue }
    questions = most_useful_first(questions_showing(stage), fit)
    if questions.first_where(it => it.has_fitting_answer(fit)) is some(question) { return question }
  }

  prove every it: Question {
    if it.may_be_asked(fit) { not it.is_fair(fit) }
  } by {
    prove it.swapped().is_fair(fit) == it.is_fair(fit)
  }

  most_useful_first(questions_showing(fit.least_certain_stage()), fit).first()
    else panic("every stage is in some question")
}

fn most_useful_first(take questions: List<Question>, fit: Fit) -> List<Question> {
  claim is_permutation(result, questions)

  estimate = fit.belief.estimate()
  is_check = (fit.entries.size + 1) % check_interval == 0
  recent = fit.entries[max(fit.entries.size - recent_answers, 0)..]
  questions.sorted_by(question => {
    repeats = recent.sum(entry => question.pairs_shared_with(entry.answer))
    -worth(estimate.outlook(question.first, question.second), is_check) * staleness.powi(repeats)
  })
}

fn worth(outlook: Outlook, is_check: Bool) -> F64 {
  if is_check and outlook.clarity < check_clarity { 0.0 } else { outlook.gain }
}

fn Question.pairs_shared_with(self, answer: Answer) -> Int {
  [@first, @second].count(pair => pair == answer.more or pair == answer.less)
}

fn questions_showing(stage: Stage) -> List<Question> {
  claim every question in result { question.shows(stage) }
  claim every question: Question {
    if question.is_listed_under(stage) { result.has(question) }
  }

  pairs = all_pairs()
  var questions = List<Question>()
  for done, first in pairs {
    invariant every it: Question {
      if it.is_listed_under(stage) and pairs[..done].has(it.first) { questions.has(it) }
    }

    for at, second in pairs {
      invariant every it: Question {
        if it.is_listed_under(stage) and it.first == first and pairs[..at].has(it.second) {
          questions.has(it)
        }
      }

      if first.to <= second.from and (first.shows(stage) or second.shows(stage)) {
        questions.push(Question { first, second })
      }
    }
  }

  questions
}

// Each question is listed just once, with its earlier pair first.
spec fn Question.is_listed_under(self, stage: Int) -> Bool {
  @shows(stage) and @has_enough_steps() and @first.to <= @second.from
}

fn all_pairs() -> List<Pair> {
  claim every pair: Pair { result.has(pair) == (pair.steps() >= fewest_steps) }

  var pairs = List<Pair>()
  for from in 0..=last_stage - fewest_steps {
    for to in from + fewest_steps..=last_stage {
      invariant every it: Pair {
        pairs.has(it)
          == (it.steps() >= fewest_steps and (it.from < from or (it.from == from and it.to < to)))
      }

      pairs.push(Pair { from, to })
    }
  }

  pairs
}
