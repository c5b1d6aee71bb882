// A fit is a player's answers, the ruler that they make, and how uncertain that is.
//
// The statistics in belief.stet only propose numbers. The rules here hold whatever those are.
import ./agreement { Agreement }
import ./answers { Answer, has_chain }
import ./belief { Belief, Estimate }
import ./ruler { Level, Ruler, full_length }
import ./spacing { are_consistent, fewer_are_consistent, reversals_and_circles_are_inconsistent }
import ./stages { Stage, last_stage }

// A margin has to hold the true place nine times in ten. That would take 1.645 standard deviations
// if the statistics were exact, but they blur the edges of a part that someone watches.
const deviations_in_margin = 1.8

// A contradiction adds at least this much to a margin, which is enough to show on the page.
const least_widening = 2

pub type Verdict = fits | reverses(index: Int) | closes_circle | leaves_no_ruler | defies_ruler

// An answer stands unless it's inconsistent with those that do, or changes an earlier answer to the
// same question. One that only defies the ruler may yet be right, so later answers are held to it.
pub fn Verdict.stands(self) -> Bool { self is :fits | :defies_ruler }

// `uncertainty` is what was stated once this answer was in.
pub data Entry { answer: Answer, verdict: Verdict, uncertainty: Int }

// One that doesn't stand is only reversed by the other answer to the very same question.
fn Entry.is_reversed_by(self, answer: Answer) -> Bool {
  if @verdict.stands() { answer.reverses(@answer) } else { @answer == answer.reversed() }
}

pub spec fn answers_in(entries: [Entry]) -> [Answer] { entries.map(entry => entry.answer) }

pub spec fn standing(entries: [Entry]) -> [Answer] {
  entries.filter(entry => entry.verdict.stands()).map(entry => entry.answer)
}

pub type Fit {
  pub readonly entries: List<Entry>,
  pub readonly ruler: Ruler,
  // How far each stage's mark may be off, either way.
  pub readonly margins: List<Int>,
  pub readonly belief: Belief,
  agreement: Agreement,
}
  claim @agreement.answers == standing(@entries)
  // Every answer stands if some ruler could agree with them all, and otherwise one of them doesn't.
  claim are_consistent(answers_in(@entries)) == @entries.all(entry => entry.verdict.stands())
  // The list of answers ends at today's uncertainty, and shows a rise at every contradiction.
  claim if @entries.last() is some(last) { last.uncertainty == @margins.max() }
  claim every i in 1..@entries.size {
    if @entries[i].verdict != :fits { @entries[i].uncertainty > @entries[i - 1].uncertainty }
  }
  claim @margins.size == last_stage + 1
  claim @margins[0] == 0 and @margins[last_stage] == 0
  claim every stage in 1..last_stage { @margins[stage] > 0 }

pub fn Fit.new() -> Fit {
  claim result.entries.is_empty()

  belief = Belief()
  margins = margins_of(belief.estimate(), List.filled(last_stage + 1, 1))
  Fit { entries: [], ruler: Ruler.even(), margins, belief, agreement: Agreement() }
}

pub fn Fit.of(answers: [Answer]) -> Fit {
  claim result.entries.map(entry => entry.answer) == answers

  var fit = Fit()
  for answer in answers { fit.record(answer) }
  fit
}

pub fn Fit.least_certain_stage(self) -> Stage {
  claim every stage in 0..=last_stage { @margins[stage] <= @margins[result] }
  claim 0 < result < last_stage

  var widest: Stage = 0
  for stage in 0..=last_stage {
    if @margins[stage] > @margins[widest] { widest = stage }
  }

  widest
}

// The uncertainty that the page states for the whole ruler is its widest margin.
pub fn Fit.uncertainty(self) -> Int {
  claim result == @margins.max()

  @margins[@least_certain_stage()]
}

pub fn Fit.contradictions(self) -> Int { @entries.count(entry => entry.verdict != :fits) }

// Whether an answer would escape all four kinds of contradiction.
pub spec fn Fit.would_fit(self, answer: Answer) -> Bool {
  shortfall = answer.less.length_on(@ruler) - answer.more.length_on(@ruler)
  are_consistent(standing(@entries) + [answer])
    and not @entries.any(entry => entry.answer == answer.reversed())
    and (@entries.is_empty() or @margins.any(margin => shortfall <= margin))
}

// Says whether an answer contradicts the earlier ones, singly or all together.
pub fn Fit.verdict_on(self, answer: Answer) -> Verdict {
  spec is_change_of_mind = @entries.any(entry => entry.answer == answer.reversed())
  spec is_reversal = is_change_of_mind or standing(@entries).any(it => answer.reverses(it))
  spec is_circle = has_chain(standing(@entries), answer.less, answer.more)
  spec leaves_ruler = are_consistent(standing(@entries) + [answer])
  spec is_defiant = @entries.size > 0
    and answer.less.length_on(@ruler) - answer.more.length_on(@ruler) > @uncertainty()

  // The verdict is the first of these that applies, and an answer fits if none does.
  claim (result is :reverses(_)) == is_reversal
  claim (result == :closes_circle) == (not is_reversal and is_circle)
  claim (result == :leaves_no_ruler) == not (is_reversal or is_circle or leaves_ruler)
  claim (result == :defies_ruler)
    == (not (is_reversal or is_circle) and leaves_ruler and is_defiant)
  claim (result == :fits) == @would_fit(answer)

  // The answer that's named is the latest one that's reversed.
  claim if result is :reverses(index) {
    0 <= index < @entries.size
      and @entries[index].is_reversed_by(answer)
      and every later in index + 1..@entries.size { not @entries[later].is_reversed_by(answer) }
  }

  // An answer that doesn't stand is only held against one to the very same question.
  claim result.stands() == (leaves_ruler and not is_change_of_mind)

  // Someone who answers by any one ruler may defy the fitted one, but their answers all stand.
  claim if are_consistent(answers_in(@entries) + [answer]) { result.stands() }

  proof reversals_and_circles_are_inconsistent(standing(@entries), answer)
  proof fewer_are_consistent(standing(@entries) + [answer], answers_in(@entries) + [answer])
  if @entries.find_last_where(entry => entry.is_reversed_by(answer)) is some(index) {
    return :reverses(index)
  }

  if answer.closes_circle(@agreement.answers) { return :closes_circle }
  if @agreement.joined_by(answer) is none { return :leaves_no_ruler }
  if @is_defied_by(answer) { :defies_ruler } else { :fits }
}

fn Fit.is_defied_by(self, answer: Answer) -> Bool {
  shortfall = answer.less.length_on(@ruler) - answer.more.length_on(@ruler)
  not @entries.is_empty() and shortfall > @uncertainty()
}

pub fn Fit.record(edit self, answer: Answer) {
  spec judged = old @verdict_on(answer)

  // Every answer is kept, and none of the earlier ones is touched.
  claim @entries == old @entries + [Entry { answer, verdict: judged, uncertainty: @uncertainty() }]

  // A contradiction widens the stated uncertainty, and the margin of every in-between stage.
  claim if judged != :fits { @uncertainty() > old @uncertainty() }
  claim if judged != :fits {
    every stage in 1..last_stage { @margins[stage] > (old @margins)[stage] }
  }

  // Nobody looks surer for having answered one question both ways.
  claim if (old @entries).any(entry => entry.answer == answer.reversed()) {
    @uncertainty() > old @uncertainty()
  }

  // Nor for giving the first answer that leaves no ruler.
  claim if are_consistent(answers_in(old @entries)) and not are_consistent(answers_in(@entries)) {
    @uncertainty() > old @uncertainty()
  }

  verdict = @verdict_on(answer)
  is_contradictory = verdict != :fits
  floors = @margins.map(margin => if is_contradictory { margin + least_widening } else { 1 })

  if verdict.stands() {
    @agreement = @agreement.joined_by(answer) else panic("an answer that stands can join")
  }

  @belief.learn(answer, is_contradictory)
  estimate = @belief.estimate()
  @ruler = Ruler(estimate.places.map(to_level))
  @margins = margins_of(estimate, floors)
  uncertainty = @margins.max() else panic("every stage has a margin")
  entry = Entry { answer, verdict, uncertainty }
  proof standing_grows(@entries, entry)
  prove answers_in(@entries + [entry]) == answers_in(@entries) + [answer]
  proof fewer_are_consistent(answers_in(@entries), answers_in(@entries) + [answer])
  @entries.push(entry)
}

proof fn standing_grows(entries: [Entry], entry: Entry) {
  claim standing(entries + [entry])
    == standing(entries) + if entry.verdict.stands() { [entry.answer] } else { [] }
}

// However many contradictions there have been, some ruler could agree with all that's called a fit.
pub proof fn fitting_answers_are_consistent(fit: Fit) {
  claim are_consistent(answers_in(fit.entries.filter(entry => entry.verdict == :fits)))
}

// The ends are fixed, and each other stage gets the estimate's margin or its floor, if that's
// wider.
fn margins_of(estimate: Estimate, floors: [Int]) -> List<Int> {
  require floors.size == last_stage + 1
  claim result.size == last_stage + 1 and result[0] == 0 and result[last_stage] == 0
  claim every stage in 1..last_stage { result[stage] >= floors[stage] }

  var margins = List.filled(last_stage + 1, 0)
  for stage in 1..last_stage {
    margins[stage] = max(to_level(estimate.spread(stage) * deviations_in_margin), floors[stage])
  }

  margins
}

fn to_level(share: F64) -> Int {
  level = (share * F64(full_length)).round().to_int() else panic("the estimate is finite")

  // The statistics can propose a margin that's wider than the whole ruler.
  min(level, full_length)
}
