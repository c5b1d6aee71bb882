fn even_with(first_margins: List<Int>) -> Pacing {
  Pacing { ..Pacing.original(), margins: first_margins + List.filled(21 - first_margins.size, 0) }
}

test "halfway's range follows the widest margin, and stops at the ends" {
  expect even_with([0, 20, 50, 0]).halfway_range() == (9000, 11_000)
  expect even_with([0, 700, 0]).halfway_range() == (0, 20_000)
}

test "two halfways differ only if their ranges don't meet" {
  expect Pacing.original().halfway_against(Pacing.tinker()) == :sooner
  expect Pacing.tinker().halfway_against(Pacing.original()) == :later
  unsure = even_with([0, 200, 0])
  expect unsure.halfway_against(Pacing.tinker()) == :too_close
}
