import json
import test_tabs { BrowserTab, css, open_tab, wait }
import ./browsing { add_player, answer_with, open_with, pick, rename, switch_to, tick_in }
import ./helpers { cy, di, over }
import ./sharing { link_to }

with test_tabs

fn lined_up(tab: BrowserTab) -> List<Text> { tab.texts(css(".line-up .name")) }

fn compared(tab: BrowserTab) -> List<Text> { tab.texts(css(".portraits strong")) }

fn compare(tab: BrowserTab, first: Str, second: Str) {
  tab.type("Compare this ruler", first)
  tab.type("With this one", second)
}

fn open_link(tab: BrowserTab, sent: Pacing) {
  tab.visit(link_to(sent, sent.name, "/"))
  tab.click("Friend")
}

// Aki's halfway is stage 7.2 and Bo's is 12.8. It's Bo's turn.
fn aki_and_bo() -> BrowserTab {
  tab = open_with([over((0, 10), (10, 20))])
  rename(tab, "Aki")
  add_player(tab, "Bo")
  answer_with(tab, (10, 20))
  tab
}

test "with no rulers the line-up says so, and invites the player to judge" {
  tab = open_tab("/")
  tab.click("Friend")
  expect tab.is_visible("Nobody here has a ruler yet.") and not tab.is_visible("Send your ruler")
  tab.click("Start judging")
  expect tab.is_visible("Question 1 of 30")
}

test "any two can be compared, and the player whose turn it is is You" {
  tab = aki_and_bo()
  open_link(tab, Pacing.tinker())
  expect compared(tab) == ["You: stage 12.8", "The tinker: stage 13.5"]
  compare(tab, "Aki", "Bo")
  expect compared(tab) == ["Aki: stage 7.2", "You: stage 12.8"]
  expect tick_in(tab, ".strip-friend .middle svg") == 7159
  tab.type("With this one", "Aki")
  expect compared(tab) == ["You: stage 12.8", "Aki: stage 7.2"]
  switch_to(tab, "Aki")
  expect compared(tab) == ["Bo: stage 12.8", "You: stage 7.2"]
  tab.type("With this one", "The tinker (link)")
  expect tab.texts(css(".stages figcaption")) == ["Bo", "The tinker"]
  expect tab.is_visible("Their halfways can't be told apart yet")
}

test "pasting a link chooses this player and that link, even if it's already in the address" {
  tab = aki_and_bo()
  open_link(tab, each(cy(), di()))
  compare(tab, "Aki", "Bo")
  tab.type("Their link", link_to(cy(), "Cy", "/"))
  tab.click("Compare")
  expect compared(tab) == ["You: stage 12.8", "Cy: stage 10.0"]
}

test "a player is a rough sketch until their 30th answer" {
  count = each(29, 30)
  tab = open_with(List.filled(count, over((0, 10), (10, 20))))
  if each(false, true) { add_player(tab, "Bo") }
  tab.click("Friend")
  expect lined_up(tab) == ["Player 1"]
  expect tab.texts(css(".badge")) == if count == 29 { ["rough sketch"] } else { [] }
}

test "the line-up follows what another tab does, and points out a player's damaged answers" {
  tab = aki_and_bo()
  tab.click("Friend")
  expect tab.texts(css(".line-up .stage")) == ["Stage 7.2", "Stage 12.8"]
  tab.store(:local, "answers", "{json.encode(over((10, 20), (0, 10)))}?")
  expect tab.texts(css(".line-up .stage")) == ["Stage 12.8", "Stage 12.8"]
  expect tab.has_text(css(".alert"), "saved for Aki couldn't be read")
  rename(open_tab("/"), "Zoe")
  expect lined_up(tab) == ["Bo", "Zoe"]
}

test "a long line-up fills in between frames, and says how many are to come" {
  set_time_limit(120s)
  tab = open_with([])
  text = "\{\"answers\":{json.encode(List.filled(500, over((0, 10), (10, 20))))}}"
  for number in 2..=4 { tab.store(:local, "answers/player/{number}/x", text) }
  tab.click("Friend")
  expect tab.is_visible("Working out 1 more ruler…")
  wait(1s)
  expect lined_up(tab) == ["Player 2", "Player 3", "Player 4"] and tab.count(css(".pending")) == 0
}
