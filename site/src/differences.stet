// Where two rulers differ, which they may do clearly even if their halfways agree.
import ./pacing { Pacing }
import ./stages { Stage, last_stage }

// `clearest` is the one of the stages that the page names.
pub data Differences { stages: List<Stage>, clearest: Stage? }

// By how much the gap between the two marks exceeds their two margins.
spec fn excess(one: Pacing, other: Pacing, stage: Stage) -> Int {
  (one.ruler.marks[stage] - other.ruler.marks[stage]).abs()
    - (one.margins[stage] + other.margins[stage])
}

pub fn between(one: Pacing, other: Pacing) -> Differences {
  claim every stage: Stage { result.stages.has(stage) == (excess(one, other, stage) > 0) }

  // No stage is picked out if there's a level that both margins allow for it.
  claim every stage in result.stages {
    every level: Int {
      (level - one.ruler.marks[stage]).abs() > one.margins[stage]
        or (level - other.ruler.marks[stage]).abs() > other.margins[stage]
    }
  }

  // The stage that's named has the greatest excess, and is the earliest that does.
  claim (result.clearest is none) == result.stages.is_empty()
  claim if result.clearest is some(named) {
    result.stages.has(named) and every stage: Stage {
      excess(one, other, stage) < excess(one, other, named)
        or (excess(one, other, stage) == excess(one, other, named) and named <= stage)
    }
  }

  var stages = List<Stage>(), clearest: Stage? = none, greatest = 0
  for stage in 0..=last_stage {
    gap = (one.ruler.marks[stage] - other.ruler.marks[stage]).abs()
    beyond = gap - one.margins[stage] - other.margins[stage]
    if beyond > 0 { stages.push(stage) }
    if beyond > greatest { (clearest, greatest) = (stage, beyond) }
  }

  Differences { stages, clearest }
}
