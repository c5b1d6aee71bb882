test "halfway's range follows the widest margin, and stops at the ends" {
  expect Pacing { ..Pacing.original(), margins: [0, 20, 50, 0] }.halfway_range() == (9000, 11_000)
  expect Pacing { ..Pacing.original(), margins: [0, 700, 0] }.halfway_range() == (0, 20_000)
}
