// The first five stages take 16% each, and the rest share what's left.
fn hasty() -> Ruler {
  Ruler(List.filled_by(21, stage => if stage <= 5 { stage * 160 } else { 750 + stage * 10 }))
}

test "an even ruler leaves the timing as it is" (level: Level) {
  expect Ruler.even().tick_at(level) == level * 20
}

test "halfway comes early for someone who sees most of the change early" {
  expect hasty().halfway() == 3125
  expect hasty().level_at(10_000) == 850
}

test "marks that are out of order or off the ruler are pushed into line" {
  expect Ruler(List.filled(21, -5)).marks == List.filled_by(20, stage => stage) + [1000]
  expect Ruler(List.filled(21, 5000)).marks == [0] + List.filled_by(20, i => 981 + i)
}
