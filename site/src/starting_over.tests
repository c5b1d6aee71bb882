// Starting over erases all of one player's answers, after a yes, and nothing else.
import test_tabs { css, open_tab }
import ./browsing {
  all_saved, answers_of, ask_to_start_over, keep, lined_up, open_with, open_with_two_rulers, pick,
  saved_in, say_yes, shown_question, start_over, switch_to,
}
import ./helpers { cy, over, saved_text_of }
import ./saved { Saved }

with test_tabs

test "starting over asks first" {
  tab = open_with([over((0, 10), (10, 20))])
  ask_to_start_over(tab)
  tab.press("escape")
  expect tab.count(css(".verdict")) == 1
  start_over(tab)
  tab.click("Start judging")
  expect tab.is_visible("Question 1 of 30")
}

test "a player whose saved text held no whole answer can start over" {
  tab = open_tab("/")
  tab.store(:local, "answers", `{"answers":[{"more":{"fr`)
  start_over(tab)
  expect tab.count(css(".alert")) == 0 and tab.is_visible("Start judging")
}

// Earlier versions made such a copy when they saved over a text that they wouldn't have written.
test "starting over erases the copy that was kept of an earlier save" {
  tab = open_tab("/")
  tab.store(
    :local,
    "answers.replaced",
    `{ "answers": [{"more":{"from":0,"to":9},"less":{"from":12,"to":20}}] }`,
  )
  pick(tab, 1)
  expect tab.stored_keys(:local) == ["answers", "answers.replaced"]
  start_over(tab)
  expect tab.stored_keys(:local) == ["answers"]
}

test "whatever is saved, the player can erase every trace of it" {
  set_time_limit(120s)
  whole = `{"more":{"from":0,"to":9},"less":{"from":12,"to":20}}`
  text = each(
    saved_text_of([whole]),
    "\{ \"answers\": [{whole}] }",
    saved_text_of([whole, "7"]),
    `{"answers":[],"damaged":["7"]}`,
    "7",
  )

  tab = open_tab("/")
  tab.store(:local, "answers", text)

  // The first version left a text that it couldn't read under this key.
  if each(false, true) { tab.store(:local, "answers.unread", "[{whole}") } else { pick(tab, 1) }
  start_over(tab)
  expect tab.stored_keys(:local) == ["answers"] and saved_in(tab) == Saved()
}

test "starting over erases one player's answers, and nothing of anyone else's" {
  tab = open_with_two_rulers()
  question = shown_question(tab)
  keep(tab, cy())
  others = all_saved(tab).filter(((key, _)) => key != "answers")
  switch_to(tab, "Aki")
  ask_to_start_over(tab)
  expect tab.is_visible("Start over as Aki?")
  say_yes(tab)
  expect answers_of(tab, "Aki").is_empty()
  expect all_saved(tab).filter(((key, _)) => key != "answers") == others
  tab.click("Friend")
  expect lined_up(tab) == ["Cy", "Bo"]
  tab.click("Judge")
  expect tab.is_visible("Question 1 of 30")
  switch_to(tab, "Bo")
  expect shown_question(tab) == question
}
