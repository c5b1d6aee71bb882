import test_tabs { BrowserTab, css, open_tab }
import ./browsing {
  add_player, compare, compared, open_link, open_with, pick, rename, shown_question, switch_to,
}
import ./helpers { cy, over }

with test_tabs

test "someone else who is named You is told apart from the player whose turn it is" {
  set_time_limit(120s)
  tab = open_tab("/")
  rename(tab, "Me")
  answer_ten_times(tab, prefers_later: true)
  add_player(tab, "You")
  answer_ten_times(tab, prefers_later: false)
  switch_to(tab, "Me")
  tab.click("Friend")
  compare(tab, "Me", "You")
  expect tab.is_visible("You (player) sees the kettle coming first")
  expect compared(tab) == ["You: stage 17.4", "You (player): stage 2.6"]
  for labels in [".owner", ".stages figcaption", "[class^=strip-] figcaption"] {
    expect tab.texts(css(labels)) == ["You", "You (player)"]
  }

  open_link(tab, cy().named("you"))
  expect compared(tab) == ["You: stage 17.4", "you (link): stage 10.0"]
}

fn answer_ten_times(tab: BrowserTab, prefers_later: Bool) {
  for _ in 0..10 {
    (one, other) = shown_question(tab)
    pick(tab, if (one > other) == prefers_later { 1 } else { 2 })
  }
}

test "two friends who swap links are told the same thing, and shown the same ranges" {
  aki = open_with(List.filled(10, over((0, 4), (8, 20))))
  bo = open_with(List.filled(10, over((16, 20), (0, 12))), browser: "other")
  for (tab, name) in [(aki, "Aki"), (bo, "Bo")] {
    tab.click("Friend")
    rename(tab, name)
  }

  for (tab, friend) in [(aki, bo), (bo, aki)] {
    tab.type("Their link", friend.value("Your link"))
    tab.click("Compare")
  }

  expect aki.is_visible("You see the kettle coming first")
  expect bo.is_visible("Aki sees the kettle coming first")
  ranges = aki.texts(css("figcaption .caption"))
  expect ranges.size == 2 and ranges[0] != ranges[1]
  expect bo.texts(css("figcaption .caption")) == ranges.reversed()

  // They're shown the same differing stages, and the same one is named.
  expect aki.count(css(".differs")) > 0
  for target in [css("#differing"), css(".clearest h4")] {
    expect aki.texts(target).size == 1 and aki.texts(target) == bo.texts(target)
  }

  // The range is the one that's shown under Halfway.
  aki.click("Halfway")
  bounds = aki.texts(css(".bound figcaption"))
  expect ranges[0]
    == "{bounds[0].replace("As early as", "Between")} {bounds[1].replace("As late as", "and")}"
}
