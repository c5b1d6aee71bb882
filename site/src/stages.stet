// The stages of the blend, and when each part of the tanuki changes.

pub const last_stage = 20
pub const ticks_per_stage = 1000
pub const last_tick = last_stage * ticks_per_stage

// Stage 0 is the pure animal, and the last stage is the pure kettle.
pub type Stage = Int where 0 <= it <= last_stage

// A place in the blend, which may lie between two stages.
pub type Tick = Int where 0 <= it <= last_tick

// The timing is lopsided on purpose, so that there's something for a ruler to even out.
pub table Part | label: Str       | start: Stage | end: Stage {
  tail         | "Tail to handle" | 0            | 7
  body         | "Fur to iron"    | 3            | 8
  legs         | "Legs to feet"   | 6            | 12
  leaf         | "Leaf to knob"   | 10           | 16
  spout        | "Head to spout"  | 14           | 20
}

// How far this part has changed, in thousandths.
pub fn Part.progress(self, tick: Tick) -> Int {
  claim 0 <= result <= 1000
  claim if tick == 0 { result == 0 }
  claim if tick == last_tick { result == 1000 }

  elapsed = tick - @start * ticks_per_stage
  duration = (@end - @start) * ticks_per_stage
  (elapsed * 1000 / duration).clamp(0, 1000)
}

// From any stage to a later one, some part moves toward the kettle and none moves back.
pub proof fn stages_move_forward(earlier: Stage, later: Stage) {
  require earlier < later

  spec from = earlier * ticks_per_stage
  spec to = later * ticks_per_stage
  claim any part: Part { part.progress(from) < part.progress(to) }
  claim every part: Part { part.progress(from) <= part.progress(to) }
}
