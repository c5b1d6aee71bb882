// The search for a circle finds every chain, and nothing else.
part of answers

// Whether all that `pair` is put over by a single answer has been reached.
spec fn is_followed(pair: Pair, answers: [Answer], reached: Set<Pair>) -> Bool {
  every link in answers {
    if pair.covers(link.more) { reached.has(link.less) }
  }
}

proof fn chain_grows(answers: [Answer], from: Pair, end: Pair, link: Answer, to: Pair) {
  require end == from or has_chain(answers, from, end)
  require answers.has(link) and end.covers(link.more) and link.less.covers(to)
  claim has_chain(answers, from, to)

  if end == from {
    chain_counts(answers, from, to, Chain { links: 1 })
  } else {
    prove every chain: Chain {
      if is_chained(answers, from, end, chain.links) { has_chain(answers, from, to) }
    } by {
      prove is_chained(answers, from, link.more, max(chain.links, 0))
      chain_counts(answers, from, to, Chain { links: max(chain.links, 0) + 1 })
    }
  }
}

proof fn chain_counts(answers: [Answer], from: Pair, to: Pair, chain: Chain) {
  require is_chained(answers, from, to, chain.links)
  claim has_chain(answers, from, to)
}

proof fn chain_ends_inside(
  answers: [Answer],
  from: Pair,
  to: Pair,
  links: Int,
  reached: Set<Pair>,
) {
  require is_followed(from, answers, reached)
  require every pair in reached { is_followed(pair, answers, reached) }
  claim if is_chained(answers, from, to, links) {
    from.covers(to) or any pair in reached { pair.covers(to) }
  }

  if links > 0 {
    if answers.first_where(
      last => last.less.covers(to) and is_chained(answers, from, last.more, links - 1)
    ) is some(last) {
      chain_ends_inside(answers, from, last.more, links - 1, reached)
    }
  }
}
