// No spacing agrees with a clash, since the weighted leads of its answers add up to 0 or less.
part of agreement

// How much longer the chosen pair is, counting only the steps before `end`.
spec fn lead_before(answer: Answer, spacing: Spacing, end: Int) -> Int {
  require 0 <= end <= last_stage

  places = spacing.places
  (places[min(answer.more.to, end)] - places[min(answer.more.from, end)])
    - (places[min(answer.less.to, end)] - places[min(answer.less.from, end)])
}

spec fn total_lead(clash: [Weighted], spacing: Spacing, end: Int) -> Int {
  require 0 <= end <= last_stage

  clash.sum(it => it.weight * lead_before(it.answer, spacing, end))
}

proof fn step_adds_its_pull(clash: [Weighted], spacing: Spacing, step: Int) {
  require 0 <= step < last_stage

  spec gap = spacing.places[step + 1] - spacing.places[step]
  claim total_lead(clash, spacing, step + 1)
    == total_lead(clash, spacing, step) + gap * clash.sum(it => it.weight * pull(it.answer, step))

  if clash.size > 0 { step_adds_its_pull(clash[..clash.size - 1], spacing, step) }
}

proof fn clash_never_leads(clash: [Weighted], spacing: Spacing, end: Int) {
  require 0 <= end <= last_stage
  require every step in 0..last_stage { clash.sum(it => it.weight * pull(it.answer, step)) <= 0 }
  claim total_lead(clash, spacing, end) <= 0

  if end > 0 {
    clash_never_leads(clash, spacing, end - 1)
    step_adds_its_pull(clash, spacing, end - 1)
  }
}

proof fn clash_is_inconsistent(clash: [Weighted], answers: [Answer]) {
  require is_clash(clash, answers)
  claim not are_consistent(answers)

  prove every spacing: Spacing {
    any it in clash { not spacing.agrees_with(it.answer) }
  } by {
    clash_never_leads(clash, spacing, last_stage)
  }
}
