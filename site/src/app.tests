import test_tabs { css, open_tab, wait }
import ./browsing { compared, open_with }
import ./helpers { over }

with test_tabs

test "random use never breaks the page" {
  set_time_limit(120s)
  tab = open_with([over((0, 10), (10, 20))])
  tab.set_frame_rate(4)
  tab.run_random_steps(60)
  expect tab.count(css("h1")) == 1
}

test "the example in README.md runs as shown" {
  set_time_limit(120s)
  tab = open_tab("/")
  var stated = List<Text>()
  for key in "11111 21122 12122 11111 11122 21221".replace(" ", "").chars {
    stated.append(tab.texts(css("#uncertainty")))
    tab.press("{key}")
    wait(1s)
  }

  expect stated[..2] == ["±41.0%", "±32.2%"]
  for line in [
    "Your halfway is stage 5.0 of 20",
    "As early as 4.1",
    "As late as 6.7",
    "From 30 answers, with 0 contradictions. The uncertainty is ±6.9% of the whole change.",
  ] {
    expect tab.is_visible(line)
  }

  tab.click("Friend")
  tab.click("Compare with the tinker")
  expect tab.is_visible("You see the kettle coming first")
  expect compared(tab) == ["You: stage 5.0", "The tinker: stage 13.5"]
}
