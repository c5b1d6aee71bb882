import json
import test_tabs { css, open_tab, wait }
import ./browsing {
  add_player, compared, keep, lined_up, open_with, open_with_two_rulers, rename, store_answers,
  tick_in,
}
import ./helpers { cy, di, over }

with test_tabs

test "with no rulers the line-up says so, and invites the player to judge" {
  tab = open_tab("/")
  tab.click("Friend")
  expect tab.is_visible("Nobody here has a ruler yet.") and not tab.is_visible("Send your ruler")
  tab.click("Start judging")
  expect tab.is_visible("Question 1 of 30")
}

test "a player with no answers sees players, kept friends and the address, earliest first" {
  tab = open_with_two_rulers()
  keep(tab, di())
  keep(tab, cy())
  add_player(tab, "Ed")
  tab.click("Compare with the tinker")
  expect tab.is_visible("Start judging") and compared(tab).is_empty()
  expect tab.texts(css(".line-up li")) == [
    "Aki Stage 7.2 Between 2.6 and 14.4 rough sketch",
    "Cy Stage 10.0 Between 9.2 and 10.8 kept friend",
    "Di Stage 10.0 Between 7.5 and 11.0 kept friend",
    "Bo Stage 12.8 Between 5.6 and 17.4 rough sketch",
    "The tinker Stage 13.5 Between 13.5 and 13.5 from the link",
  ]
  expect tick_in(tab, ".line-up li:first-child svg") == 7159
}

test "a player is a rough sketch until their 30th answer" {
  count = each(29, 30)
  tab = open_with(List.filled(count, over((0, 10), (10, 20))))
  if each(false, true) { add_player(tab, "Bo") }
  tab.click("Friend")
  expect lined_up(tab) == ["Player 1"]
  expect tab.texts(css(".badge")) == if count == 29 { ["rough sketch"] } else { [] }
}

test "the line-up follows what another tab does, and points out a player's damaged answers" {
  tab = open_with_two_rulers()
  tab.click("Friend")
  expect tab.texts(css(".line-up .stage")) == ["Stage 7.2", "Stage 12.8"]
  tab.store(:local, "answers", "{json.encode(over((10, 20), (0, 10)))}?")
  expect tab.texts(css(".line-up .stage")) == ["Stage 12.8", "Stage 12.8"]
  expect tab.has_text(css(".alert"), "saved for Aki couldn't be read")
  rename(open_tab("/"), "Zoe")
  expect lined_up(tab) == ["Bo", "Zoe"]
}

test "a long line-up fills in between frames, and says how many are to come" {
  set_time_limit(120s)
  tab = open_with([])
  answers = List.filled(500, over((0, 10), (10, 20)))
  for number in 2..=4 { store_answers(tab, answers, id: "player/{number}/x") }
  tab.click("Friend")
  expect tab.is_visible("Working out 1 more ruler…")
  wait(1s)
  expect lined_up(tab) == ["Player 2", "Player 3", "Player 4"] and tab.count(css(".pending")) == 0
}
