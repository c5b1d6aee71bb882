// Choosing the next comparison.
import random
import ./answers { Answer, Pair }
import ./belief { Outlook }
import ./fit { Fit }
import ./stages { Stage, last_stage }

// Neighboring stages are too alike to be worth weighing.
const fewest_steps = 2

// The questions that teach the most are close calls, on which a guess looks just like a judgment.
// So every fourth is one whose answer the ruler thinks it knows, and guessing gets found out.
const check_interval = 4
const check_clarity = 1.3

// A question's worth is multiplied by this for each of its pairs that was shown lately.
const staleness = 0.6
const recent_answers = 6

pub type Choice = first | second

pub data Question { first: Pair, second: Pair }
  where first.to <= second.from or second.to <= first.from

pub fn Question.shows(self, stage: Int) -> Bool { @first.shows(stage) or @second.shows(stage) }

pub fn Question.answer(self, choice: Choice) -> Answer {
  claim (result.more, result.less)
    == if choice == :first { (@first, @second) } else { (@second, @first) }

  match choice {
    :first => Answer { more: @first, less: @second }
    :second => Answer { more: @second, less: @first }
  }
}

fn Question.has_fitting_answer(self, fit: Fit) -> Bool {
  fit.verdict_on(@answer(:first)) == :fits or fit.verdict_on(@answer(:second)) == :fits
}

spec fn Question.may_be_asked(self, fit: Fit) -> Bool {
  @first.steps() >= fewest_steps and @second.steps() >= fewest_steps and any stage: Stage {
    @shows(stage) and every margin in fit.margins { margin <= fit.margins[stage] }
  }
}

pub fn next_question(fit: Fit) -> Question {
  // One of the four shapes is a stage whose margin is as wide as any.
  claim any stage in [result.first.from, result.first.to, result.second.from, result.second.to] {
    every margin in fit.margins { margin <= fit.margins[stage] }
  }

  // The player can get it right, unless that's so of no question that could have been asked.
  claim every other: Question {
    if other.may_be_asked(fit) and other.has_fitting_answer(fit) { result.has_fitting_answer(fit) }
  }

  best = most_useful(questions_showing(fit.least_certain_stage()), fit)

  // The sides are shuffled so that a favorite side can't bend the ruler. The seed is the question's
  // number, so that a reload asks the same thing.
  var rng = random.new(fit.entries.size)
  if rng.chance(0.5) { Question { first: best.second, second: best.first } } else { best }
}

fn most_useful(questions: [Question], fit: Fit) -> Question {
  claim questions.has(result)

  estimate = fit.belief.estimate()
  is_check = (fit.entries.size + 1) % check_interval == 0
  recent = fit.entries[max(fit.entries.size - recent_answers, 0)..]
  best = questions.max_by(question => {
    repeats = recent.sum(entry => question.pairs_shared_with(entry.answer))
    worth(estimate.outlook(question.first, question.second), is_check) * staleness.powi(repeats)
  })

  best else panic("every stage is in some question")
}

fn worth(outlook: Outlook, is_check: Bool) -> F64 {
  if is_check and outlook.clarity < check_clarity { 0.0 } else { outlook.gain }
}

fn Question.pairs_shared_with(self, answer: Answer) -> Int {
  [@first, @second].count(pair => pair == answer.more or pair == answer.less)
}

fn questions_showing(stage: Stage) -> List<Question> {
  claim every question in result { question.shows(stage) }

  pairs = all_pairs()
  var questions = List<Question>()
  for first in pairs {
    for second in pairs {
      if first.to <= second.from and (first.shows(stage) or second.shows(stage)) {
        questions.push(Question { first, second })
      }
    }
  }

  questions
}

fn all_pairs() -> List<Pair> {
  var pairs = List<Pair>()
  for from in 0..=last_stage - fewest_steps {
    for to in from + fewest_steps..=last_stage { pairs.push(Pair { from, to }) }
  }

  pairs
}
