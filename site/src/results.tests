import test_tabs { BrowserTab, css, open_tab }
import ./browsing { pick, pick_each, play_as_tail_watcher, tick_in }

with test_tabs

test "with no answers there's no halfway, and a way back to the questions" {
  tab = open_tab("/")
  tab.click("Halfway")
  tab.press("1")
  tab.click("Start judging")
  expect tab.is_visible("Question 1 of 30")
}

test "a round ends at the player's own halfway, and they can go on from there" {
  set_time_limit(120s)
  tab = open_tab("/")
  play_as_tail_watcher(tab)
  expect 4400 <= tick_in(tab, ".moon svg") <= 5600
  expect tick_in(tab, ".bound:first-child svg") < 5000 < tick_in(tab, ".bound:last-child svg")
  expect tick_in(tab, ".strip-you .middle svg") == tick_in(tab, ".moon svg")
  expect tick_in(tab, ".strip-plain .middle svg") == 10_000
  expect tab.texts(css("dd"))
    == ["nearly done", "about half done", "not begun", "not begun", "not begun"]
  tab.click("Judge")
  expect tab.is_visible("Question 31. Stop whenever you like.")
}

// `stages` are halfway, and then the two ends of its range.
fn expect_halfway(tab: BrowserTab, stages: (Str, Str, Str), evidence: Str) {
  tab.click("Halfway")
  expect tab.is_visible("Your halfway is stage {stages.0} of 20")
  expect tab.texts(css(".bound figcaption")) == ["As early as {stages.1}", "As late as {stages.2}"]
  expect tab.texts(css("#evidence"))[0].starts_with(evidence)
}

test "choosing one side throughout gives a ruler that looks real" {
  set_time_limit(120s)
  (digit, stages, uncertainty) =
    each(("2", ("13.0", "11.0", "15.4"), "±8.8%"), ("1", ("8.3", "6.3", "9.8"), "±10.9%"))
  tab = open_tab("/")
  pick_each(tab, digit.repeat(30))
  expect_halfway(
    tab,
    stages,
    "From 30 answers, with 4 contradictions. The uncertainty is {uncertainty}",
  )
}

// These are a tail watcher's answers, with only the first one wrong.
test "one early slip gets many good answers called contradictions" {
  set_time_limit(120s)
  tab = open_tab("/")
  pick_each(tab, "212122211212111111122212221211")
  expect_halfway(
    tab,
    ("4.7", "3.8", "5.3"),
    "From 30 answers, with 11 contradictions. The uncertainty is ±10.0%",
  )
}

test "a contradiction can widen the uncertainty without widening halfway's range" {
  tab = open_tab("/")
  pick_each(tab, "12121")
  expect_halfway(
    tab,
    ("15.5", "5.1", "18.5"),
    "From 5 answers, with 2 contradictions. The uncertainty is ±32.1%",
  )
  tab.click("Judge")
  pick(tab, 1)
  expect tab.is_visible("Contradicts answer 1. It's kept, and the uncertainty has widened.")
  expect_halfway(
    tab,
    ("16.6", "6.0", "18.9"),
    "From 6 answers, with 3 contradictions. The uncertainty is ±33.0%",
  )
}
