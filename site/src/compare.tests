import test_tabs { BrowserTab, css, open_tab, role }
import ./browsing {
  add_player, all_saved, ask_to_remove, compare, compared, keep, keep_as, lined_up,
  open_bare_address, open_link, open_with, pick, rename, say_yes, shown_question, switch_to,
}
import ./helpers { cy, di, over }

with test_tabs

test "someone else who is named You is told apart from the player whose turn it is" {
  set_time_limit(120s)
  tab = open_tab("/")
  rename(tab, "Me")
  answer_ten_times(tab, prefers_later: true)
  add_player(tab, "You")
  answer_ten_times(tab, prefers_later: false)
  switch_to(tab, "Me")
  tab.click("Friend")
  compare(tab, "Me", "You")
  expect tab.is_visible("You (player) sees the kettle coming first")
  expect compared(tab) == ["You: stage 17.4", "You (player): stage 2.6"]
  for labels in [".owner", ".stages figcaption", "[class^=strip-] figcaption"] {
    expect tab.texts(css(labels)) == ["You", "You (player)"]
  }

  open_link(tab, cy().named("you"))
  expect compared(tab) == ["You: stage 17.4", "you (link): stage 10.0"]
}

fn answer_ten_times(tab: BrowserTab, prefers_later: Bool) {
  for _ in 0..10 {
    (one, other) = shown_question(tab)
    pick(tab, if (one > other) == prefers_later { 1 } else { 2 })
  }
}

test "with 24 people nobody can be added, but a kept friend can be replaced, or removed for room" {
  set_time_limit(120s)
  tab = open_with([])
  for number in 2..=23 {
    tab.store(:local, "player/{number}/x", "\{\"name\":\"No. {number}\"}")
  }

  keep(tab, cy())
  full = "This browser already holds 24 people. Remove someone to make room."
  add_player(tab, "Ed")
  expect tab.texts(role(:alert)) == [full]
  keep(tab, di())
  expect tab.texts(role(:alert)) == [full]
  keep_as(tab, "Cy")
  say_yes(tab)
  expect tab.texts(css(".range")) == List.filled(2, "Between 7.5 and 11.0")

  ask_to_remove(tab, "Cy")
  say_yes(tab)
  expect not all_saved(tab).any(((_, text)) => text.contains("Cy") or text.contains("marks"))
  keep_as(tab, "Di")
  open_bare_address(tab)
  expect lined_up(tab) == ["Di"]
}

test "two friends who swap links are told the same thing, and shown the same ranges" {
  aki = open_with(List.filled(10, over((0, 4), (8, 20))))
  bo = open_with(List.filled(10, over((16, 20), (0, 12))), browser: "other")
  for (tab, name) in [(aki, "Aki"), (bo, "Bo")] {
    tab.click("Friend")
    rename(tab, name)
  }

  for (tab, friend) in [(aki, bo), (bo, aki)] {
    tab.type("Their link", friend.value("Your link"))
    tab.click("Compare")
  }

  expect aki.is_visible("You see the kettle coming first")
  expect bo.is_visible("Aki sees the kettle coming first")
  ranges = aki.texts(css("figcaption .caption"))
  expect ranges.size == 2 and ranges[0] != ranges[1]
  expect bo.texts(css("figcaption .caption")) == ranges.reversed()

  // They're shown the same differing stages, and the same one is named.
  expect aki.count(css(".differs")) > 0
  for target in [css("#differing"), css(".clearest h4")] {
    expect aki.texts(target).size == 1 and aki.texts(target) == bo.texts(target)
  }

  // The range is the one that's shown under Halfway.
  aki.click("Halfway")
  bounds = aki.texts(css(".bound figcaption"))
  expect ranges[0]
    == "{bounds[0].replace("As early as", "Between")} {bounds[1].replace("As late as", "and")}"
}
