// What a player has said, and when one answer can't be true together with the others.
import json { Json }
import ./ruler { Ruler }
import ./stages { Stage }

part proofs/answers

pub data Pair { from: Stage, to: Stage } where from < to
pub Pair is Json

// The player said that the shapes in `more` differ more than those in `less`.
pub data Answer { more: Pair, less: Pair } where more.to <= less.from or less.to <= more.from
pub Answer is Json

pub fn Pair.shows(self, stage: Int) -> Bool { @from == stage or @to == stage }

pub fn Pair.steps(self) -> Int { @to - @from }

pub fn Pair.length_on(self, ruler: Ruler) -> Int { ruler.marks[@to] - ruler.marks[@from] }

// A pair that covers another is at least as long as it, on every ruler.
pub fn Pair.covers(self, other: Pair) -> Bool { @from <= other.from and other.to <= @to }

pub fn Answer.reversed(self) -> Answer { Answer { more: @less, less: @more } }

// Whether this says the opposite of `other`, or goes even further than the opposite.
pub fn Answer.reverses(self, other: Answer) -> Bool {
  claim if self == other.reversed() { result }

  other.less.covers(@more) and @less.covers(other.more)
}

// Whether a chain of this many answers puts `from` over `to`. Each one's chosen pair lies inside
// the pair that the one before it passed over.
pub spec fn is_chained(answers: [Answer], from: Pair, to: Pair, links: Int) -> Bool {
  decreases max(links, 0)

  if links <= 0 { return from.covers(to) }
  any last in answers {
    last.less.covers(to) and is_chained(answers, from, last.more, links - 1)
  }
}

pub spec data Chain { links: Int }

pub spec fn has_chain(answers: [Answer], from: Pair, to: Pair) -> Bool {
  any chain: Chain { is_chained(answers, from, to, chain.links) }
}

// Whether the earlier answers make a chain that says the opposite, as "A over B" and "B over C" do
// for "C over A".
pub fn Answer.closes_circle(self, earlier: [Answer]) -> Bool {
  claim result == has_chain(earlier, @less, @more)

  var reached = Set<Pair>()
  var to_follow: List<Pair> = [@less]
  while to_follow.pop() is some(pair) {
    invariant every it in to_follow { it == @less or reached.has(it) }

    // A chain leads to each pair that's been reached, and none of those closes the circle.
    invariant every it in reached { has_chain(earlier, @less, it) and not it.covers(@more) }
    invariant to_follow.has(@less) or is_followed(@less, earlier, reached)
    invariant every it in reached { to_follow.has(it) or is_followed(it, earlier, reached) }

    for at, link in earlier {
      invariant every it in to_follow { it == @less or reached.has(it) }
      invariant every it in reached { has_chain(earlier, @less, it) and not it.covers(@more) }
      invariant pair == @less or to_follow.has(@less) or is_followed(@less, earlier, reached)
      invariant every it in reached {
        it == pair or to_follow.has(it) or is_followed(it, earlier, reached)
      }

      invariant is_followed(pair, earlier[..at], reached)

      if not pair.covers(link.more) or reached.has(link.less) { continue }
      proof chain_grows(earlier, @less, pair, link, link.less)
      if link.less.covers(@more) {
        proof chain_grows(earlier, @less, pair, link, @more)
        return true
      }

      reached.add(link.less)
      to_follow.push(link.less)
    }
  }

  prove every chain: Chain { not is_chained(earlier, @less, @more, chain.links) } by {
    chain_ends_inside(earlier, @less, @more, chain.links, reached)
  }

  false
}
