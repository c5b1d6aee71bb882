// Decides whether one more answer is consistent with some others, however many it takes to tell.
import ./answers { Answer }
import ./ruler { Ruler }
import ./simplex { Simplex, Weighted }
import ./spacing { Spacing, are_consistent }
import ./stages { last_stage }

part proofs/agreement

// Some answers, and a spacing that shows them to be consistent.
pub type Agreement {
  pub readonly answers: List<Answer>,
  pub readonly witness: Spacing,
  simplex: Simplex,
}
  claim every answer in @answers { @witness.agrees_with(answer) }

pub fn Agreement.new() -> Agreement {
  claim result.answers.is_empty()

  Agreement { answers: [], witness: Spacing.of_ruler(Ruler.even()), simplex: Simplex() }
}

// The search isn't proved, so what it finds is checked on every call.
pub fn Agreement.joined_by(self, answer: Answer) -> Agreement? {
  claim (result is not none) == are_consistent(@answers + [answer])
  claim if result is some(joined) { joined.answers == @answers + [answer] }

  var answers = copy @answers, simplex = copy @simplex
  answers.push(answer)
  match simplex.search(answers) {
    :places(places) => {
      witness = Spacing.of(places) else panic("the search put the stages out of order")
      if not answers.all(it => witness.agrees_with(it)) { panic("the search missed an answer") }
      Agreement { answers, witness, simplex }
    }
    :clash(clash) => {
      if not is_clash(clash, answers) { panic("the search found a clash that isn't one") }
      proof clash_is_inconsistent(clash, answers)
      none
    }
  }
}

// The chosen pairs are said to add up to more than the others, and yet there's no step that they
// cover more often.
fn is_clash(clash: [Weighted], answers: [Answer]) -> Bool {
  if clash.is_empty() or not clash.all(it => it.weight > 0 and answers.has(it.answer)) {
    return false
  }

  for step in 0..last_stage {
    if clash.sum(it => it.weight * pull(it.answer, step)) > 0 { return false }
  }

  true
}

// 1 for a step of the chosen pair, -1 for one of the other pair, and otherwise 0.
fn pull(answer: Answer, step: Int) -> Int {
  if answer.more.from <= step < answer.more.to { return 1 }
  if answer.less.from <= step < answer.less.to { -1 } else { 0 }
}
