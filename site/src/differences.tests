import ./answers { Answer }
import ./fit { Fit }
import ./helpers { cy, di }
import ./sharing { link_to, read_link }

fn expect_either_way(one: Pacing, other: Pacing, stages: List<Stage>, clearest: Stage?) {
  expect between(one, other) == Differences { stages, clearest }
  expect between(other, one) == Differences { stages, clearest }
}

test "a gap that only equals the two margins is no difference" {
  expect_either_way(cy(), di(), [4, 5, 6], 5)
}

test "the stage that's named exceeds the margins by most, and is the earliest that ties" {
  var unsure = di()
  unsure.margins[5] = 90
  expect_either_way(cy(), unsure, [4, 5, 6], 4)
}

test "wide margins leave no stage to name" { expect_either_way(cy(), di(margin: 110), [], none) }

test "a ruler with no margins differs nowhere from itself" {
  expect_either_way(Pacing.tinker(), Pacing.tinker(), [], none)
}

test "friends who swap links find the same differences" (one: List<Answer>, other: List<Answer>) {
  (aki, bo) = (Pacing.yours(Fit.of(one)), Pacing.yours(Fit.of(other)))
  from_aki = read_link(link_to(aki.named("Aki"), "/")) else panic("Aki's link is damaged")
  from_bo = read_link(link_to(bo.named("Bo"), "/")) else panic("Bo's link is damaged")
  expect between(aki, from_bo) == between(bo, from_aki)
}
