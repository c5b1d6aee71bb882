// What it means for answers to be consistent.
import ./answers { Answer, Chain, Pair, has_chain, is_chained }
import ./ruler { Ruler }
import ./stages { last_stage }

// A place for each stage, in their original order. It's a ruler that may be of any length, so that
// nobody is contradicted just because a thousand levels are too few to show what they see.
pub type Spacing { pub readonly places: List<Int> }
  claim @places.size == last_stage + 1
  claim every later in 0..=last_stage {
    every earlier in 0..later { @places[earlier] < @places[later] }
  }

pub fn Spacing.of(places: [Int]) -> Spacing? {
  if places.size != last_stage + 1 { return none }
  for step in 0..last_stage {
    if places[step] >= places[step + 1] { return none }
  }

  Spacing { places }
}

pub fn Spacing.of_ruler(ruler: Ruler) -> Spacing {
  claim result.places == ruler.marks

  Spacing { places: ruler.marks.map(mark => Int(mark)) }
}

fn Spacing.length_of(self, pair: Pair) -> i128 { i128(@places[pair.to]) - @places[pair.from] }

pub fn Spacing.agrees_with(self, answer: Answer) -> Bool {
  claim never panics

  @length_of(answer.more) > @length_of(answer.less)
}

pub spec fn are_consistent(answers: [Answer]) -> Bool {
  any spacing: Spacing {
    every answer in answers { spacing.agrees_with(answer) }
  }
}

// Every ruler counts as a spacing, so answers that aren't consistent leave no ruler.
pub proof fn answers_from_a_ruler_are_consistent(answers: [Answer], ruler: Ruler) {
  require every answer in answers { answer.more.length_on(ruler) > answer.less.length_on(ruler) }
  claim are_consistent(answers)

  shown_consistent(answers, Spacing.of_ruler(ruler))
}

proof fn shown_consistent(answers: [Answer], witness: Spacing) {
  require every answer in answers { witness.agrees_with(answer) }
  claim are_consistent(answers)
}

pub proof fn fewer_are_consistent(fewer: [Answer], answers: [Answer]) {
  require every answer in fewer { answers.has(answer) }
  claim if are_consistent(answers) { are_consistent(fewer) }
}

// No answer is wrongly said to reverse another or to close a circle.
pub proof fn reversals_and_circles_are_inconsistent(earlier: [Answer], answer: Answer) {
  claim if earlier.any(it => answer.reverses(it)) or has_chain(earlier, answer.less, answer.more) {
    not are_consistent(earlier + [answer])
  }

  prove every spacing: Spacing, chain: Chain {
    if earlier.all(it => spacing.agrees_with(it))
        and is_chained(earlier, answer.less, answer.more, chain.links) {
      not spacing.agrees_with(answer)
    }
  } by {
    chain_only_shortens(earlier, answer.less, answer.more, chain.links, spacing)
  }
}

proof fn chain_only_shortens(
  answers: [Answer],
  from: Pair,
  to: Pair,
  links: Int,
  spacing: Spacing,
) {
  require every answer in answers { spacing.agrees_with(answer) }
  claim if is_chained(answers, from, to, links) { spacing.length_of(from) >= spacing.length_of(to) }

  if links > 0 {
    if answers.first_where(
      last => last.less.covers(to) and is_chained(answers, from, last.more, links - 1)
    ) is some(last) {
      chain_only_shortens(answers, from, last.more, links - 1, spacing)
    }
  }
}
