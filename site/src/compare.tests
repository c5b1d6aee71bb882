import test_tabs { BrowserTab, css, open_tab, role }
import ./browsing {
  add_player, all_saved, ask_to_remove, compare, compared, keep, keep_as, line_up_stages, lined_up,
  open_bare_address, open_link, open_with, open_with_two_rulers, paste, pick, rename, say_yes,
  shown_question, switch_to,
}
import ./helpers { cy, di, even_di }
import ./sharing { link_to }

with test_tabs

test "someone else who is named You is told apart from the player whose turn it is" {
  set_time_limit(120s)
  tab = open_tab("/")
  rename(tab, "Me")
  answer_ten_times(tab, prefers_later: true)
  add_player(tab, "You")
  answer_ten_times(tab, prefers_later: false)
  switch_to(tab, "Me")
  tab.click("Friend")
  compare(tab, "Me", "You")
  expect tab.is_visible("You (player) sees the kettle coming first")
  expect compared(tab) == ["You: stage 17.4", "You (player): stage 2.6"]
  for labels in [".owner", ".stages figcaption", "[class^=strip-] figcaption"] {
    expect tab.texts(css(labels)) == ["You", "You (player)"]
  }

  open_link(tab, cy().named("you"))
  expect compared(tab) == ["You: stage 17.4", "you (link): stage 10.0"]
}

fn answer_ten_times(tab: BrowserTab, prefers_later: Bool) {
  for _ in 0..10 {
    (one, other) = shown_question(tab)
    pick(tab, if (one > other) == prefers_later { 1 } else { 2 })
  }
}

test "a link that's pasted after some words keeps its name, and is refused if it's cut short" {
  words = each("How about mine? ", "Mine: ", "#1 ruler, or is it?? ")
  link = link_to(even_di(), "https://example.com/")
  tab = open_tab("/")
  tab.click("Friend")
  paste(tab, words + link)
  expect lined_up(tab) == ["Di"] and tab.texts(css(".line-up .stage")) == ["Stage 10.0"]
  expect tab.address() == link_to(even_di(), "/")

  paste(tab, words + link[..link.size - "-0".size])
  expect tab.texts(role(:alert)) == ["That isn't a whole link to a ruler."]
}

test "a friend can't have a player's name or a turn, and a player can't have a friend's name" {
  tab = open_with_two_rulers()
  before = all_saved(tab)
  open_link(tab, cy())
  keep_as(tab, " aki")
  expect tab.texts(role(:alert)) == ["There's already a player called Aki."]
  expect all_saved(tab) == before
  keep_as(tab, "Cy")
  expect compared(tab) == ["You: stage 12.8", "Cy: stage 10.0"]
  tab.click(css("#turn"))
  expect tab.texts(css(".option")) == ["Aki", "Bo"]
  tab.press("escape")
  add_player(tab, "CY")
  expect tab.texts(role(:alert)) == ["There's already a kept friend called Cy."]
}

test "with 24 people nobody can be added, but a kept friend can be replaced, or removed for room" {
  set_time_limit(120s)
  tab = open_with([])
  for number in 2..=23 {
    tab.store(:local, "player/{number}/x", "\{\"name\":\"No. {number}\"}")
  }

  keep(tab, cy())
  full = "This browser already holds 24 people. Remove someone to make room."
  add_player(tab, "Ed")
  expect tab.texts(role(:alert)) == [full]
  keep(tab, di())
  expect tab.texts(role(:alert)) == [full]
  keep_as(tab, "Cy")
  say_yes(tab)
  expect tab.texts(css(".range")) == List.filled(2, "Between 7.5 and 11.0")

  ask_to_remove(tab, "Cy")
  say_yes(tab)
  expect not all_saved(tab).any(((_, text)) => text.contains("Cy") or text.contains("marks"))
  keep_as(tab, "Di")
  open_bare_address(tab)
  expect lined_up(tab) == ["Di"]
}

test "of two pasted links the last is read, and one with anything after its margins is refused" {
  link = link_to(even_di(), "https://example.com/")
  tab = open_tab("/")
  tab.click("Friend")
  paste(tab, "{link_to(Pacing.tinker().named("Bo"), "https://example.com/")} {link}")
  expect line_up_stages(tab) == ["Di: Stage 10.0"] and tab.count(role(:alert)) == 0
  paste(tab, link + each(" what do you think?", "."))
  expect tab.texts(role(:alert)) == ["That isn't a whole link to a ruler."]
}
