import test_tabs { BrowserTab, css }
import ./browsing { add_player, answers_of, open_in_chromium, pick, saved_in, switch_to, turn_in }
import ./helpers { cy }
import ./sharing { link_to }

with test_tabs

// Player 1 has answered once, and that page is asleep behind the link's.
fn answer_and_open_link() -> BrowserTab {
  tab = open_in_chromium()
  pick(tab, 1)
  tab.visit(link_to(cy(), "Di", "/"))
  tab
}

fn is_at(tab: BrowserTab, name: Str, question: Int) -> Bool {
  turn_in(tab) == name and tab.is_visible("Question {question} of 30")
}

test "Back, Forward and a reload all show the player who was last given the turn" {
  set_time_limit(120s)
  tab = answer_and_open_link()
  add_player(tab, "Bo")
  tab.back()
  expect is_at(tab, "Bo", 1)
  tab.press("u")
  pick(tab, 1)
  tab.reload()
  expect is_at(tab, "Bo", 2)
  tab.forward()
  expect is_at(tab, "Bo", 2) and answers_of(tab, "Player 1").size == 1
}

test "Back finds the offer ended just if the turn has changed, even if it then changed back" {
  set_time_limit(120s)
  tab = answer_and_open_link()
  has_changed = each(false, true)
  if has_changed { add_player(tab, "Bo") }
  switch_to(tab, "Player 1")
  tab.back()
  expect is_at(tab, "Player 1", 2) and tab.is_disabled("Take back") == has_changed
  tab.press("u")
  expect saved_in(tab).answers.size == if has_changed { 1 } else { 0 }
}
