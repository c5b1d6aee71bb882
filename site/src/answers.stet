// What a player has said, and when one answer can't be true together with the others.
import json { Json }
import ./ruler { Ruler }
import ./stages { Stage }

pub data Pair { from: Stage, to: Stage } where from < to
pub Pair is Json

// The player said that the shapes in `more` differ more than those in `less`.
pub data Answer { more: Pair, less: Pair } where more.to <= less.from or less.to <= more.from
pub Answer is Json

pub fn Pair.shows(self, stage: Int) -> Bool { @from == stage or @to == stage }

pub fn Pair.steps(self) -> Int { @to - @from }

pub fn Pair.length_on(self, ruler: Ruler) -> Int { ruler.marks[@to] - ruler.marks[@from] }

// A pair that covers another is at least as long as it, on every ruler.
pub fn Pair.covers(self, other: Pair) -> Bool { @from <= other.from and other.to <= @to }

pub fn Answer.reversed(self) -> Answer { Answer { more: @less, less: @more } }

// Whether this says the opposite of `other`, or goes even further than the opposite.
pub fn Answer.reverses(self, other: Answer) -> Bool {
  claim if self == other.reversed() { result }

  other.less.covers(@more) and @less.covers(other.more)
}

// No answer is wrongly called a reversal: no ruler agrees with both it and the one it reverses.
pub proof fn no_ruler_fits_a_reversal(later: Answer, earlier: Answer, ruler: Ruler) {
  require later.reverses(earlier)
  claim later.more.length_on(ruler) <= later.less.length_on(ruler)
    or earlier.more.length_on(ruler) <= earlier.less.length_on(ruler)
}

// Whether the earlier answers make a chain that says the opposite, as "A over B" and "B over C" do
// for "C over A".
pub fn Answer.closes_circle(self, earlier: [Answer]) -> Bool {
  var reached = Set<Pair>()
  var to_follow: List<Pair> = [@less]
  while to_follow.pop() is some(pair) {
    for link in earlier {
      if not pair.covers(link.more) or reached.has(link.less) { continue }
      if link.less.covers(@more) { return true }
      reached.add(link.less)
      to_follow.push(link.less)
    }
  }

  false
}
