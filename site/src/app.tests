import test_tabs { css }
import ./browsing { open_with }
import ./helpers { over }

with test_tabs

test "random use never breaks the page" {
  set_time_limit(120s)
  tab = open_with([over((0, 10), (10, 20))])
  tab.set_frame_rate(4)
  tab.run_random_steps(60)
  expect tab.count(css("h1")) == 1
}
