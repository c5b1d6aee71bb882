// Where two rulers differ, which they may do clearly even if their halfways agree.
import ./pacing { Pacing }
import ./ruler { full_length }
import ./stages { Stage, last_stage }

// `clearest` is the one of the stages that the page names.
pub data Differences { stages: List<Stage>, clearest: Stage? }

pub spec fn Differences.agrees_with(self, other: Differences) -> Bool {
  @clearest == other.clearest
    and every stage: Stage { @stages.has(stage) == other.stages.has(stage) }
}

// By how much the gap between the two marks exceeds their two margins.
spec fn excess(one: Pacing, other: Pacing, stage: Stage) -> Int {
  (one.ruler.marks[stage] - other.ruler.marks[stage]).abs()
    - (one.margins[stage] + other.margins[stage])
}

pub fn between(one: Pacing, other: Pacing) -> Differences {
  claim every stage: Stage { result.stages.has(stage) == (excess(one, other, stage) > 0) }

  // No stage is picked out if there's a level that both margins allow for it.
  claim every stage in result.stages {
    every level: Int {
      (level - one.ruler.marks[stage]).abs() > one.margins[stage]
        or (level - other.ruler.marks[stage]).abs() > other.margins[stage]
    }
  }

  // The stage that's named has the greatest excess, and is the earliest that does.
  claim (result.clearest is none) == result.stages.is_empty()
  claim if result.clearest is some(named) {
    result.stages.has(named) and every stage: Stage {
      excess(one, other, stage) < excess(one, other, named)
        or (excess(one, other, stage) == excess(one, other, named) and named <= stage)
    }
  }

  var stages = List<Stage>(), clearest: Stage? = none, greatest = 0
  for stage in 0..=last_stage {
    invariant every it: Stage {
      stages.has(it) == (it < stage and excess(one, other, it) > 0)
    }

    invariant every it: Stage {
      if it < stage { excess(one, other, it) <= greatest }
    }

    invariant if clearest is some(named) {
      named < stage and 0 < greatest and greatest == excess(one, other, named) and every it: Stage {
        if it < named { excess(one, other, it) < greatest }
      }
    } else {
      greatest == 0 and stages.is_empty()
    }

    gap = (one.ruler.marks[stage] - other.ruler.marks[stage]).abs()
    beyond = gap - one.margins[stage] - other.margins[stage]
    if beyond > 0 { stages.push(stage) }
    if beyond > greatest { (clearest, greatest) = (stage, beyond) }
  }

  Differences { stages, clearest }
}

// Whether `received` is what a link makes of `own`, which is to cut its margins to the whole ruler.
pub spec fn is_sent_as(own: Pacing, received: Pacing) -> Bool {
  received.ruler == own.ruler and every stage: Stage {
    own.margins[stage] >= 0 and received.margins[stage] == min(own.margins[stage], full_length)
  }
}

// A margin that was cut still covers any gap, so it doesn't matter whose side it's seen from.
pub proof fn sides_agree(one: Pacing, from_one: Pacing, other: Pacing, from_other: Pacing) {
  require is_sent_as(one, from_one) and is_sent_as(other, from_other)
  claim between(one, from_other).agrees_with(between(other, from_one))
}
