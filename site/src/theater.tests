import test_tabs { wait }
import ./browsing { open_with, tick_in }
import ./helpers { over }

with test_tabs

test "the animation takes four seconds, and can be paused and scrubbed" {
  tab = open_with([over((0, 10), (10, 20))])
  tab.click("Halfway")
  wait(2s)
  tab.click("Pause")
  wait(1s)
  expect 9500 <= tick_in(tab, ".stages figure:last-child svg") <= 10_500

  // That answer puts stage 10 at level 662.
  tab.click("Play")
  tab.type("Time", "662")
  wait(1s)
  expect tick_in(tab, ".stages figure:first-child svg") == 10_000
  expect tick_in(tab, ".stages figure:last-child svg") == 13_240
}

test "nothing plays by itself for someone who wants less motion" {
  tab = open_with([over((0, 10), (10, 20))])
  tab.set_reduced_motion(true)
  tab.click("Halfway")
  wait(1s)
  expect tab.is_visible("Play") and tick_in(tab, ".stages figure:first-child svg") == 0
}
