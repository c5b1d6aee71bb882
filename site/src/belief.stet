// The statistics behind the ruler: difference scaling, fitted one answer at a time.
//
// The player is taken to see each step of the blend at some size, to add up the steps in each pair,
// and to choose the larger total, with some noise. What's known of those sizes is kept as a normal
// distribution over their logarithms, so that no step can be negative.
import ./answers { Answer, Pair }
import ./matrix { Matrix }
import ./stages { Stage, last_stage }

// At the outset, a step is thought to be within about a factor of three of the average, and to be
// like the few steps on either side of it. That leaves room for someone who sees one part's steps
// as ten times the others.
const prior_variance = 1.1
const prior_reach = 4.0

// The noise in a judgment, as a share of the ruler. Longer pairs are harder to weigh.
const base_noise = 0.03
const noise_per_step = 0.003

// The share of answers that are taken to be slips of the hand.
const slip_rate = 0.03

// The share of the certainty gained so far that the most blatant contradiction takes back.
const worst_setback = 0.2

// The share of the steps' unevenness that it takes back too. Otherwise a guesser's steps would
// wander until one was nearly the whole ruler, which leaves no room for any mark to be in doubt.
const worst_leveling = 0.4

pub type Belief { log_steps: List<F64>, covariance: Matrix }

// What a belief says about the stages, whose places run from 0 to 1.
pub type Estimate { pub readonly places: List<F64>, covariance: Matrix }

pub fn Belief.new() -> Belief {
  Belief {
    log_steps: List.filled(last_stage, 0.0),
    covariance: matrix.square(last_stage, prior_covariance),
  }
}

fn prior_covariance(i: Int, j: Int) -> F64 {
  prior_variance * (-F64((i - j).abs()) / prior_reach).exp()
}

// Every answer pulls the steps its way, but one that's a setback also undoes some of what was
// learned, and costs certainty where another would add to it.
pub fn Belief.learn(edit self, answer: Answer, is_setback: Bool) {
  (lead, slopes) =
    @weighted_sum(step => weight_in(answer.more, step) - weight_in(answer.less, step))
  pull = matrix.times(@covariance, slopes)
  variance = matrix.dot(slopes, pull) + noise_variance(answer.more, answer.less)
  z = lead / variance.sqrt()
  (shift, shrink) = correction(z)
  blatancy = blatancy_at(z)

  for step in 0..last_stage {
    if is_setback { @log_steps[step] *= 1.0 - worst_leveling * blatancy }
    @log_steps[step] += pull[step] * shift / variance.sqrt()
  }

  @covariance = matrix.square(last_stage, (i, j) => {
    before = @covariance[i][j]
    if is_setback {
      return before + worst_setback * blatancy * (prior_covariance(i, j) - before)
    }

    before - pull[i] * pull[j] * shrink / variance
  })
}

pub fn Belief.estimate(self) -> Estimate {
  sums = List.filled_by(last_stage + 1, stage => @weighted_sum(step => if step < stage {
    1.0
  } else {
    0.0
  }))

  pulls = sums.map(sum => matrix.times(@covariance, sum.1))
  Estimate {
    places: sums.map(sum => sum.0),
    covariance: matrix.square(last_stage + 1, (i, j) => matrix.dot(sums[i].1, pulls[j])),
  }
}

// Adds up the steps' shares of the ruler, and gives that sum's slope along each of the logarithms.
fn Belief.weighted_sum(self, weight: fn(Int) -> F64) -> (F64, List<F64>) {
  sizes = @log_steps.map(log => log.exp())
  whole = sizes.sum()
  weights = List.filled_by(last_stage, step => weight(step))
  sum = matrix.dot(weights, sizes) / whole
  (sum, List.filled_by(last_stage, step => sizes[step] / whole * (weights[step] - sum)))
}

fn weight_in(pair: Pair, step: Int) -> F64 {
  if pair.from <= step < pair.to { 1.0 } else { 0.0 }
}

fn noise_variance(first: Pair, second: Pair) -> F64 {
  noise = base_noise + noise_per_step * F64(first.steps() + second.steps())
  noise * noise
}

// The chosen pair was expected to lead by `z` standard deviations. This gives how many of those the
// expected lead should shift by, and the share of its variance that the answer removes.
fn correction(z: F64) -> (F64, F64) {
  density = (-z * z / 2.0).exp() / 360.0.to_radians().sqrt()
  attentive = 1.0 - 2.0 * slip_rate
  shift = attentive * density / (slip_rate + attentive * chance_of(z))
  (shift, shift * (shift + z))
}

// Anyone wavers on a close call, so that costs far less than contradicting what was plain.
fn blatancy_at(z: F64) -> F64 { (1.0 - chance_of(z)).powi(12) }

fn chance_of(z: F64) -> F64 { (-z / 2.0.sqrt()).erfc() / 2.0 }

// The standard deviation of a stage's place.
pub fn Estimate.spread(self, stage: Stage) -> F64 { @covariance[stage][stage].abs().sqrt() }

// `clarity` is how many standard deviations one pair is expected to lead by, and `gain` is how much
// of the stages' variance the answer can be expected to remove, up to a constant factor.
pub data Outlook { clarity: F64, gain: F64 }

pub fn Estimate.outlook(self, first: Pair, second: Pair) -> Outlook {
  pull = @covariance.map(row => lead_of(row, first, second))
  variance = lead_of(pull, first, second) + noise_variance(first, second)
  clarity = lead_of(@places, first, second).abs() / variance.sqrt()

  // An answer tells less as it gets easier to foresee, and this curve is close to the exact one.
  novelty = (-0.38 * clarity * clarity).exp()
  Outlook { clarity, gain: matrix.dot(pull, pull) / variance * novelty }
}

fn lead_of(values: [F64], first: Pair, second: Pair) -> F64 {
  (values[first.to] - values[first.from]) - (values[second.to] - values[second.from])
}
