import test_tabs { css, open_tab, wait }
import ./browsing { open_with, pick, pick_each, saved_in, shown_pair, shown_question }
import ./helpers { over }

with test_tabs

test "choosing a pair stretches that part of the ruler" {
  tab = open_tab("/")
  chosen = each(1, 2)
  expect tab.texts(css("#uncertainty")) == ["±41.0%"]
  middle = if shown_pair(tab, chosen) == (0, 10) { 662 } else { 338 }
  pick(tab, chosen)
  expect (tab.attribute(css(".mark:nth-of-type(11)"), "style") else "").contains("{middle}px")
  expect tab.texts(css("#uncertainty")) == ["±32.2%"]
  expect tab.is_visible("Question 2 of 30")
}

test "the stage that's marked in red is one of the four shapes" {
  tab = open_tab("/")
  for turn in 0..8 {
    (first, second) = shown_question(tab)
    expect [first.0, first.1, second.0, second.1].any(
      stage => tab.count(css(".asking:nth-of-type({stage + 1})")) == 1
    )
    pick(tab, 1 + turn % 2)
  }
}

test "a double click gives one answer" {
  tab = open_tab("/")
  tab.double_click("Pair 1 differs more")
  wait(1s)
  expect tab.is_visible("Question 2 of 30")
}

test "a second click or key counts just when it's too late to be half of a double one" {
  tab = open_tab("/")
  (gap, is_key) = (each(100ms, 300ms, 400ms, 490ms, 510ms), each(false, true))
  for _ in 0..2 {
    if is_key { tab.press("1") } else { tab.click("Pair 1 differs more") }
    wait(gap)
  }

  count = if gap < 500ms { 1 } else { 2 }
  expect saved_in(tab).answers.size == count and tab.is_visible("Question {count + 1} of 30")
}

test "a number key answers as its button does" {
  number = each(1, 2)
  (keyed, clicked) = (open_tab("/"), open_tab("/", browser: "other"))
  keyed.press("{number}")
  pick(clicked, number)
  expect keyed.is_visible("Question 2 of 30")
  expect keyed.stored(:local, "answers") == clicked.stored(:local, "answers")
}

test "a reload asks the same question" {
  tab = open_tab("/")
  pick(tab, 1)
  before = shown_question(tab)
  tab.reload()
  expect tab.is_visible("Question 2 of 30") and shown_question(tab) == before
}

test "a contradiction is pointed out, and widens the uncertainty" {
  tab = open_with([over((0, 10), (10, 20)), over((10, 20), (0, 10))])
  expect tab.is_visible("Contradicts answer 1. It's kept, and the uncertainty has widened.")
  expect tab.texts(css("#uncertainty"))[0] > "±32.2%"
}

// Answers 3 and 4 put 0-4 over 8-20 and 14-20 over 0-3, so 3-4 is longer than 8-14. Answer 5 puts
// 4-6 over 13-20, so 3-6 is longer than 8-20.
test "an answer that no ruler could agree with is pointed out, and widens the uncertainty" {
  tab = open_tab("/")
  pick_each(tab, "1122221")
  expect tab.texts(css("#uncertainty")) == ["±17.1%"]
  expect shown_question(tab) == ((3, 6), (10, 20))
  pick(tab, 2)
  expect tab.is_visible(
    "Contradicts earlier answers taken together. It's kept, and the uncertainty has widened."
  )
  expect tab.texts(css("#uncertainty")) == ["±20.3%"]
}
