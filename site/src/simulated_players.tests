// Made-up players, whose true rulers are known.
import random
import ./fit { Fit }
import ./questions { next_question }
import ./ruler { Ruler }
import ./stages { Part, last_stage }

// A made-up player, whose steps wander in size from one stage to the next.
pub fn random_eye(edit rng: random.Rng) -> Ruler {
  var totals: List<F64> = [0.0], log_size = rng.normal() * 0.6
  for stage in 0..last_stage {
    log_size = 0.7 * log_size + 0.45 * rng.normal()
    totals.push(totals[stage] + log_size.exp())
  }

  Ruler(totals.map(total => (1000.0 * total / totals[last_stage]).to_int_clamped()))
}

// A made-up player, who sees each step of these parts as this many times any other.
pub fn watching(parts: [Part], times: Int) -> Ruler {
  totals = List.filled_by(last_stage + 1, stage => {
    stage + (times - 1) * parts.sum(part => stage.clamp(part.start, part.end) - part.start)
  })

  Ruler(totals.map(total => 1000 * total / totals[last_stage]))
}

// Answers as someone would who sees by `eye`, and misjudges by about `noise` levels.
pub fn play(eye: Ruler, noise: F64, count: Int, edit rng: random.Rng) -> Fit {
  var fit = Fit()
  for _ in 0..count {
    question = next_question(fit)
    lead = F64(question.first.length_on(eye) - question.second.length_on(eye))
    fit.record(question.answer(if lead + noise * rng.normal() > 0.0 { :first } else { :second }))
  }

  fit
}
