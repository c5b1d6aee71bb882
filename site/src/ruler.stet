// A ruler says how far along the change each stage looks to one person.
import ./stages { Stage, Tick, last_stage, last_tick, ticks_per_stage }

pub const full_length = 1000

// A place on a ruler, in tenths of a percent of the way from animal to kettle.
pub type Level = Int where 0 <= it <= full_length

// There's a mark for each stage. The animal and the kettle are at the ends, and the stages between
// them are in their original order.
pub type Ruler { pub readonly marks: List<Level> }
  claim @marks.size == last_stage + 1
  claim @marks[0] == 0 and @marks[last_stage] == full_length
  claim every later in 0..=last_stage {
    every earlier in 0..later { @marks[earlier] < @marks[later] }
  }

pub spec fn are_marks(levels: [Int]) -> Bool {
  levels.size == last_stage + 1
    and levels[0] == 0
    and levels[last_stage] == full_length
    and every step in 0..last_stage { levels[step] < levels[step + 1] }
}

// Puts each mark where it's wanted, unless that would break the order or move an end.
pub fn Ruler.new(wanted: [Int]) -> Ruler {
  require wanted.size == last_stage + 1

  // Marks that would already make a ruler are kept exactly.
  claim if are_marks(wanted) { result.marks == wanted }

  // Any one mark is kept if it comes after the last one, and leaves room for those that follow.
  claim every stage in 1..last_stage {
    if result.marks[stage - 1] < wanted[stage] <= full_length - (last_stage - stage) {
      result.marks[stage] == wanted[stage]
    }
  }

  // Rounding can make neighbors tie. Parting them moves no mark by as much as 2% of the ruler.
  claim if 0 <= wanted[0]
      and wanted[last_stage] <= full_length
      and every step in 0..last_stage { wanted[step] <= wanted[step + 1] } {
    every stage in 1..last_stage { (result.marks[stage] - wanted[stage]).abs() < 20 }
  }

  var marks: List<Level> = [0]
  for stage in 1..last_stage {
    highest = full_length - (last_stage - stage)
    marks.push(wanted[stage].clamp(marks[stage - 1] + 1, highest))
  }

  marks.push(full_length)
  Ruler { marks }
}

// The blend's own timing, in which every stage counts the same.
pub fn Ruler.even() -> Ruler {
  claim every stage in 0..=last_stage { result.marks[stage] == 50 * stage }

  Ruler(List.filled_by(last_stage + 1, stage => stage * full_length / last_stage))
}

// How far along a place in the blend looks. Between two marks, the ruler is a straight line.
pub fn Ruler.level_at(self, tick: Tick) -> Int {
  claim every stage in 0..=last_stage {
    if tick == stage * ticks_per_stage { result == @marks[stage] }
  }

  claim every stage in 0..last_stage {
    if stage * ticks_per_stage < tick < (stage + 1) * ticks_per_stage {
      @marks[stage] <= result < @marks[stage + 1]
    }
  }

  if tick == last_tick { return full_length }
  stage = tick / ticks_per_stage
  gap = @marks[stage + 1] - @marks[stage]
  @marks[stage] + gap * (tick % ticks_per_stage) / ticks_per_stage
}

// The place in the blend that looks this far along. Raising the level at a steady rate plays the
// change at an even pace.
pub fn Ruler.tick_at(self, level: Level) -> Tick {
  claim @level_at(result) == level
  claim (result == 0) == (level == 0)
  claim (result == last_tick) == (level == full_length)

  // Between two marks the blend moves at a steady rate, to within a tick, and doesn't jump.
  claim every step in 0..last_stage {
    if @marks[step] <= level < @marks[step + 1] {
      length = @marks[step + 1] - @marks[step]
      moved = (result - step * ticks_per_stage) * length
      0 <= moved - (level - @marks[step]) * ticks_per_stage < length
    }
  }

  if level == full_length { return last_tick }
  stage = @stage_under(level)
  gap = @marks[stage + 1] - @marks[stage]
  stage * ticks_per_stage + ((level - @marks[stage]) * ticks_per_stage).ceil_div(gap)
}

fn Ruler.stage_under(self, level: Level) -> Stage {
  require level < full_length
  claim result < last_stage and @marks[result] <= level < @marks[result + 1]

  var stage = 0
  while @marks[stage + 1] <= level { stage += 1 }
  stage
}

pub fn Ruler.halfway(self) -> Tick {
  claim @level_at(result) - @level_at(0) == @level_at(last_tick) - @level_at(result)

  @tick_at(full_length / 2)
}

// The retimed change never stalls or runs backward.
pub proof fn retiming_moves_forward(ruler: Ruler, lower: Level, higher: Level) {
  require lower < higher
  claim ruler.tick_at(lower) < ruler.tick_at(higher)
}
