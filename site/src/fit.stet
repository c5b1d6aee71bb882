// A fit is a player's answers, the ruler that they make, and how uncertain that is.
//
// The statistics in belief.stet only propose numbers. The rules here hold whatever those are.
import ./agreement { Agreement }
import ./answers { Answer }
import ./belief { Belief, Estimate }
import ./ruler { Level, Ruler, full_length }
import ./stages { Stage, last_stage }

// A margin of this many standard deviations holds the true place nine times in ten.
const deviations_in_margin = 1.645

// A contradiction adds at least this much to a margin, which is enough to show on the page.
const least_widening = 2

pub type Verdict = fits | reverses(index: Int) | closes_circle | leaves_no_ruler | defies_ruler

// An answer stands unless it's inconsistent with earlier ones. One that only defies the ruler may
// yet be right, so later answers are held to it.
pub fn Verdict.stands(self) -> Bool { self is :fits | :defies_ruler }

// `uncertainty` is what was stated once this answer was in.
pub data Entry { answer: Answer, verdict: Verdict, uncertainty: Int }

pub spec fn standing(entries: [Entry]) -> [Answer] {
  entries.filter(entry => entry.verdict.stands()).map(entry => entry.answer)
}

pub type Fit {
  pub readonly entries: List<Entry>,
  pub readonly ruler: Ruler,
  // How far each stage's mark may be off, either way.
  pub readonly margins: List<Int>,
  pub readonly belief: Belief,
  agreement: Agreement,
}
  claim @agreement.answers == standing(@entries)
  claim @margins.size == last_stage + 1
  claim @margins[0] == 0 and @margins[last_stage] == 0
  claim every stage in 1..last_stage { @margins[stage] > 0 }

pub fn Fit.new() -> Fit {
  claim result.entries.is_empty()

  belief = Belief()
  margins = margins_of(belief.estimate(), List.filled(last_stage + 1, 1))
  Fit { entries: [], ruler: Ruler.even(), margins, belief, agreement: Agreement() }
}

pub fn Fit.of(answers: [Answer]) -> Fit {
  claim result.entries.map(entry => entry.answer) == answers

  var fit = Fit()
  for answer in answers { fit.record(answer) }
  fit
}

pub fn Fit.least_certain_stage(self) -> Stage {
  claim every stage in 0..=last_stage { @margins[stage] <= @margins[result] }
  claim 0 < result < last_stage

  var widest: Stage = 0
  for stage in 0..=last_stage {
    if @margins[stage] > @margins[widest] { widest = stage }
  }

  widest
}

// The uncertainty that the page states for the whole ruler is its widest margin.
pub fn Fit.uncertainty(self) -> Int { @margins[@least_certain_stage()] }

pub fn Fit.contradictions(self) -> Int { @entries.count(entry => entry.verdict != :fits) }

// Says whether an answer contradicts the earlier ones, singly or all together.
pub fn Fit.verdict_on(self, answer: Answer) -> Verdict {
  claim (result is :reverses(_)) == any entry in @entries { answer.reverses(entry.answer) }

  if @entries.find_last_where(entry => answer.reverses(entry.answer)) is some(index) {
    return :reverses(index)
  }

  if answer.closes_circle(@entries.map(entry => entry.answer)) { return :closes_circle }
  if @agreement.joined_by(answer) is none { return :leaves_no_ruler }
  shortfall = answer.less.length_on(@ruler) - answer.more.length_on(@ruler)
  if not @entries.is_empty() and shortfall > @uncertainty() { :defies_ruler } else { :fits }
}

pub fn Fit.record(edit self, answer: Answer) {
  spec judged = old @verdict_on(answer)

  // Every answer is kept, and none of the earlier ones is touched.
  claim @entries == old @entries + [Entry { answer, verdict: judged, uncertainty: @uncertainty() }]

  // A contradiction widens the stated uncertainty, and the margin of every in-between stage.
  claim if judged != :fits { @uncertainty() > old @uncertainty() }
  claim if judged != :fits {
    every stage in 1..last_stage { @margins[stage] > (old @margins)[stage] }
  }

  // Nobody looks surer for having answered one question both ways.
  claim if (old @entries).any(entry => entry.answer == answer.reversed()) {
    @uncertainty() > old @uncertainty()
  }

  verdict = @verdict_on(answer)
  is_contradictory = verdict != :fits
  floors = @margins.map(margin => if is_contradictory { margin + least_widening } else { 1 })

  if verdict.stands() {
    @agreement = @agreement.joined_by(answer) else panic("an answer that stands can join")
  }

  @belief.learn(answer, is_contradictory)
  estimate = @belief.estimate()
  @ruler = Ruler(estimate.places.map(to_level))
  @margins = margins_of(estimate, floors)
  @entries.push(Entry { answer, verdict, uncertainty: @uncertainty() })
}

// The ends are fixed, and each other stage gets the estimate's margin or its floor, if that's
// wider.
fn margins_of(estimate: Estimate, floors: [Int]) -> List<Int> {
  require floors.size == last_stage + 1
  claim result.size == last_stage + 1 and result[0] == 0 and result[last_stage] == 0
  claim every stage in 1..last_stage { result[stage] >= floors[stage] }

  var margins = List.filled(last_stage + 1, 0)
  for stage in 1..last_stage {
    margins[stage] = max(to_level(estimate.spread(stage) * deviations_in_margin), floors[stage])
  }

  margins
}

fn to_level(share: F64) -> Int {
  (share * F64(full_length)).round().to_int_clamped(0, full_length)
}
