import test_tabs { css, open_tab }
import ./browsing {
  add_player, compare, compared, open_link, open_with_two_rulers, pick, rename, switch_to, tick_in,
}
import ./helpers { cy, di, even_di }
import ./pacing { Pacing }
import ./sharing { link_to }

with test_tabs

test "any two can be compared, and the player whose turn it is is You" {
  tab = open_with_two_rulers()
  open_link(tab, Pacing.tinker())
  expect compared(tab) == ["You: stage 12.8", "The tinker: stage 13.5"]
  compare(tab, "Aki", "Bo")
  expect compared(tab) == ["Aki: stage 7.2", "You: stage 12.8"]
  expect tick_in(tab, ".strip-friend .middle svg") == 7159
  tab.type("With this one", "Aki")
  expect compared(tab) == ["You: stage 12.8", "Aki: stage 7.2"]
  switch_to(tab, "Aki")
  expect compared(tab) == ["Bo: stage 12.8", "You: stage 7.2"]
  tab.type("With this one", "The tinker (link)")
  expect tab.texts(css(".stages figcaption")) == ["Bo", "The tinker"]
  expect tab.is_visible("Their halfways can't be told apart yet")
}

test "the comparison follows the turn until either side is chosen by hand, and again after a reload" {
  tab = open_tab("/")
  pick(tab, 1)
  rename(tab, "Aki")
  add_player(tab, "Bo")
  pick(tab, 2)
  open_link(tab, even_di())
  expect compared(tab) == ["You: stage 12.8", "Di: stage 10.0"]
  switch_to(tab, "Aki")
  expect compared(tab) == ["You: stage 7.2", "Di: stage 10.0"]
  tab.type("With this one", "Bo")
  switch_to(tab, "Bo")
  expect compared(tab) == ["Aki: stage 7.2", "You: stage 12.8"]
  tab.reload()
  tab.click("Friend")
  expect compared(tab) == ["You: stage 12.8", "Di: stage 10.0"]
}

test "pasting a link chooses this player and that link, even if it's already in the address" {
  tab = open_with_two_rulers()
  open_link(tab, each(cy(), di()))
  compare(tab, "Aki", "Bo")
  tab.type("Their link", link_to(cy(), "/"))
  tab.click("Compare")
  expect compared(tab) == ["You: stage 12.8", "Cy: stage 10.0"]
}
