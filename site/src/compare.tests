import json
import test_tabs { BrowserTab, css, open_tab, role, wait }
import ./browsing {
  add_player, all_saved, ask_to_remove, compare, compared, keep, keep_as, line_up_stages, lined_up,
  open_bare_address, open_link, open_with, open_with_two_rulers, paste, pick, rename, say_yes,
  shown_question, store_answers, switch_to, tick_in,
}
import ./cards { Card, KeptRuler }
import ./helpers { cy, di, even_di, over }
import ./ruler { Ruler }
import ./sharing { link_to }

with test_tabs

test "with no rulers the line-up says so, and invites the player to judge" {
  tab = open_tab("/")
  tab.click("Friend")
  expect tab.is_visible("Nobody here has a ruler yet.") and not tab.is_visible("Send your ruler")
  tab.click("Start judging")
  expect tab.is_visible("Question 1 of 30")
}

test "any two can be compared, and the player whose turn it is is You" {
  tab = open_with_two_rulers()
  open_link(tab, Pacing.tinker())
  expect compared(tab) == ["You: stage 12.8", "The tinker: stage 13.5"]
  compare(tab, "Aki", "Bo")
  expect compared(tab) == ["Aki: stage 7.2", "You: stage 12.8"]
  expect tick_in(tab, ".strip-friend .middle svg") == 7159
  tab.type("With this one", "Aki")
  expect compared(tab) == ["You: stage 12.8", "Aki: stage 7.2"]
  switch_to(tab, "Aki")
  expect compared(tab) == ["Bo: stage 12.8", "You: stage 7.2"]
  tab.type("With this one", "The tinker (link)")
  expect tab.texts(css(".stages figcaption")) == ["Bo", "The tinker"]
  expect tab.is_visible("Their halfways can't be told apart yet")
}

test "someone else who is named You is told apart from the player whose turn it is" {
  set_time_limit(120s)
  tab = open_tab("/")
  rename(tab, "Me")
  answer_ten_times(tab, prefers_later: true)
  add_player(tab, "You")
  answer_ten_times(tab, prefers_later: false)
  switch_to(tab, "Me")
  tab.click("Friend")
  compare(tab, "Me", "You")
  expect tab.is_visible("You (player) sees the kettle coming first")
  expect compared(tab) == ["You: stage 17.4", "You (player): stage 2.6"]
  for labels in [".owner", ".stages figcaption", "[class^=strip-] figcaption"] {
    expect tab.texts(css(labels)) == ["You", "You (player)"]
  }

  open_link(tab, cy().named("you"))
  expect compared(tab) == ["You: stage 17.4", "you (link): stage 10.0"]
}

fn answer_ten_times(tab: BrowserTab, prefers_later: Bool) {
  for _ in 0..10 {
    (one, other) = shown_question(tab)
    pick(tab, if (one > other) == prefers_later { 1 } else { 2 })
  }
}

test "pasting a link chooses this player and that link, even if it's already in the address" {
  tab = open_with_two_rulers()
  open_link(tab, each(cy(), di()))
  compare(tab, "Aki", "Bo")
  tab.type("Their link", link_to(cy(), "/"))
  tab.click("Compare")
  expect compared(tab) == ["You: stage 12.8", "Cy: stage 10.0"]
}

test "a link that's pasted after some words keeps its name, and is refused if it's cut short" {
  words = each("How about mine? ", "Mine: ", "#1 ruler, or is it?? ")
  link = link_to(even_di(), "https://example.com/")
  tab = open_tab("/")
  tab.click("Friend")
  paste(tab, words + link)
  expect lined_up(tab) == ["Di"] and tab.texts(css(".line-up .stage")) == ["Stage 10.0"]
  expect tab.address() == link_to(even_di(), "/")

  paste(tab, words + link[..link.size - "-0".size])
  expect tab.texts(role(:alert)) == ["That isn't a whole link to a ruler."]
}

test "a player is a rough sketch until their 30th answer" {
  count = each(29, 30)
  tab = open_with(List.filled(count, over((0, 10), (10, 20))))
  if each(false, true) { add_player(tab, "Bo") }
  tab.click("Friend")
  expect lined_up(tab) == ["Player 1"]
  expect tab.texts(css(".badge")) == if count == 29 { ["rough sketch"] } else { [] }
}

test "the line-up follows what another tab does, and points out a player's damaged answers" {
  tab = open_with_two_rulers()
  tab.click("Friend")
  expect tab.texts(css(".line-up .stage")) == ["Stage 7.2", "Stage 12.8"]
  tab.store(:local, "answers", "{json.encode(over((10, 20), (0, 10)))}?")
  expect tab.texts(css(".line-up .stage")) == ["Stage 12.8", "Stage 12.8"]
  expect tab.has_text(css(".alert"), "saved for Aki couldn't be read")
  rename(open_tab("/"), "Zoe")
  expect lined_up(tab) == ["Bo", "Zoe"]
}

test "a long line-up fills in between frames, and says how many are to come" {
  set_time_limit(120s)
  tab = open_with([])
  answers = List.filled(500, over((0, 10), (10, 20)))
  for number in 2..=4 { store_answers(tab, answers, id: "player/{number}/x") }
  tab.click("Friend")
  expect tab.is_visible("Working out 1 more ruler…")
  wait(1s)
  expect lined_up(tab) == ["Player 2", "Player 3", "Player 4"] and tab.count(css(".pending")) == 0
}

test "a link saves nothing until it's kept, and a kept friend is only replaced after a yes" {
  tab = open_tab("/")
  open_link(tab, cy())
  expect lined_up(tab) == ["Cy"] and all_saved(tab).is_empty()
  open_bare_address(tab)
  expect lined_up(tab).is_empty()
  keep(tab, cy())
  expect lined_up(tab) == ["Cy"] and not tab.is_visible("Keep")
  open_bare_address(tab)
  expect lined_up(tab) == ["Cy"] and tab.texts(css(".range")) == ["Between 9.2 and 10.8"]

  before = all_saved(tab)
  open_link(tab, di())
  keep_as(tab, "cy")
  expect tab.is_visible("Replace Cy?")
  tab.click("Cancel")
  expect all_saved(tab) == before
  tab.click("Keep")
  say_yes(tab)
  expect lined_up(tab) == ["cy", "Di"] and all_saved(tab).size == 1
  open_bare_address(tab)
  expect lined_up(tab) == ["cy"] and tab.texts(css(".range")) == ["Between 7.5 and 11.0"]
}

// What Friend says of whether the link's ruler is kept.
fn keeping(tab: BrowserTab) -> List<Text> { tab.texts(css(".keep p")) }

test "a ruler that's kept under another name is said to be, and can be kept again" {
  (named, nameless) = (even_di(), cy().named(""))
  tab = open_tab("/")
  open_link(tab, nameless)
  keep_as(tab, "Cy")
  expect tab.is_focused("Keep")
  for _ in 0..2 {
    expect keeping(tab) == ["This ruler is already kept as Cy."]
    expect lined_up(tab) == ["Cy", "Your friend"]
    tab.reload()
    tab.click("Friend")
  }

  open_link(tab, named)
  expect keeping(tab) == ["This ruler is already kept as Cy."]
  tab.click("Keep")
  expect lined_up(tab) == ["Cy", "Di"] and all_saved(tab).size == 2
  for name in ["Cy", "Di"] {
    ask_to_remove(tab, name)
    say_yes(tab)
  }

  for (sent, sender) in [(named, "Di"), (nameless, "Your friend")] {
    open_link(tab, sent)
    expect keeping(tab) == ["The ruler from {sender} is only in this link, until you keep it."]
  }
}

// How a kept friend's ruler stands to the link's.
type Likeness = absent | same | other_mark | other_margin

test "whoever is kept, Friend names just those who have the link's ruler, or says that none does" {
  set_time_limit(120s)
  tab = open_tab("/")
  open_link(tab, di())
  var with_ruler = List<Text>()
  for number, name in ["Al", "Di", "Zoe"] {
    var kept = di()
    match each(Likeness.all) {
      :absent => continue
      :same => with_ruler.push(name)
      :other_mark =>
        kept.ruler = Ruler(kept.ruler.marks.map(it => if it == 950 { 951 } else { it }))
      :other_margin => kept.margins[19] += 1
    }

    tab.store(:local, "friend/{number + 2}/x", json.encode(Card {
      name,
      ruler: KeptRuler.of(kept),
    }))
  }

  expect keeping(tab) == match with_ruler {
    [] => ["The ruler from Di is only in this link, until you keep it."]
    ["Di"] => []
    else => ["This ruler is already kept as {wording.series(with_ruler)}."]
  }

  // Only keeping it under its own name takes the link out of the line-up.
  expect tab.is_visible("Keep") == not with_ruler.has("Di")
  expect tab.texts(css(".badge")).has("from the link") == not with_ruler.has("Di")
}

test "a friend can't have a player's name or a turn, and a player can't have a friend's name" {
  tab = open_with_two_rulers()
  before = all_saved(tab)
  open_link(tab, cy())
  keep_as(tab, " aki")
  expect tab.texts(role(:alert)) == ["There's already a player called Aki."]
  expect all_saved(tab) == before
  keep_as(tab, "Cy")
  expect compared(tab) == ["You: stage 12.8", "Cy: stage 10.0"]
  tab.click(css("#turn"))
  expect tab.texts(css(".option")) == ["Aki", "Bo"]
  tab.press("escape")
  add_player(tab, "CY")
  expect tab.texts(role(:alert)) == ["There's already a kept friend called Cy."]
}

test "with 24 people nobody can be added, but a kept friend can be replaced, or removed for room" {
  set_time_limit(120s)
  tab = open_with([])
  for number in 2..=23 {
    tab.store(:local, "player/{number}/x", "\{\"name\":\"No. {number}\"}")
  }

  keep(tab, cy())
  full = "This browser already holds 24 people. Remove someone to make room."
  add_player(tab, "Ed")
  expect tab.texts(role(:alert)) == [full]
  keep(tab, di())
  expect tab.texts(role(:alert)) == [full]
  keep_as(tab, "Cy")
  say_yes(tab)
  expect tab.texts(css(".range")) == List.filled(2, "Between 7.5 and 11.0")

  ask_to_remove(tab, "Cy")
  say_yes(tab)
  expect not all_saved(tab).any(((_, text)) => text.contains("Cy") or text.contains("marks"))
  keep_as(tab, "Di")
  open_bare_address(tab)
  expect lined_up(tab) == ["Di"]
}

test "a player with no answers sees players, kept friends and the address, earliest first" {
  tab = open_with_two_rulers()
  keep(tab, di())
  keep(tab, cy())
  add_player(tab, "Ed")
  tab.click("Compare with the tinker")
  expect tab.is_visible("Start judging") and compared(tab).is_empty()
  expect tab.texts(css(".line-up li")) == [
    "Aki Stage 7.2 Between 2.6 and 14.4 rough sketch",
    "Cy Stage 10.0 Between 9.2 and 10.8 kept friend",
    "Di Stage 10.0 Between 7.5 and 11.0 kept friend",
    "Bo Stage 12.8 Between 5.6 and 17.4 rough sketch",
    "The tinker Stage 13.5 Between 13.5 and 13.5 from the link",
  ]
  expect tick_in(tab, ".line-up li:first-child svg") == 7159
}

fn compare_cy_with(sent: Pacing, is_cy_first: Bool) -> BrowserTab {
  tab = open_tab("/")
  keep(tab, cy())
  keep(tab, sent)
  if is_cy_first { compare(tab, "Cy", "Di") } else { compare(tab, "Di", "Cy") }
  tab
}

test "rulers whose halfways agree differ at some stages, and the clearest is named" {
  var sent = di()
  (margin, named, for_cy, for_di) = each((50, 5, "25.0%", "40.0%"), (90, 4, "20.0%", "32.0%"))
  sent.margins[5] = margin
  tab = compare_cy_with(sent, each(false, true))
  expect tab.is_visible("Their halfways can't be told apart yet")
  expect tab.has_text(css("#differing"), "at stages 4, 5 and 6.")

  // The two rulers are drawn first, and then the line for each stage.
  expect tab.count(css(".differs")) == 3 and tab.count(css(".differs circle")) == 6
  expect [4, 5, 6].all(stage => tab.count(css(".differs:nth-of-type({stage + 3})")) == 1)
  expect tab.is_visible("The clearest difference is at stage {named}")
  expect tick_in(tab, ".clearest svg") == named * 1000
  expect tab.texts(css(".clearest p")).sorted()
    == ["Cy: {for_cy} of the way", "Di: {for_di} of the way"]
}

test "four or more differing stages in a row are given as a range" {
  (margin, listed) = each((10, "stages 2 to 8"), (50, "stages 4, 5 and 6"))
  tab = compare_cy_with(di(margin: margin), true)
  expect tab.has_text(css("#differing"), "That's at {listed}.")
}

test "rulers that differ nowhere say so" {
  tab = compare_cy_with(di(margin: 110), each(false, true))
  expect tab.is_visible("No stage tells these rulers apart yet") and tab.count(css(".differs")) == 0
}

test "a kept friend's damaged text is announced, rescued from, and kept until they're removed" {
  tab = open_tab("/")
  keep(tab, cy())
  open_bare_address(tab)
  (key, text) = all_saved(tab)[0]
  is_ruler_whole = each(false, true)
  damaged = if is_ruler_whole { "{text}?" } else { text.replace("-100-", "-x-") }
  tab.store(:local, key, damaged)
  expect tab.has_text(css(".alert"), "saved for Cy couldn't be read")
  expect lined_up(tab) == if is_ruler_whole { ["Cy"] } else { [] }
  add_player(tab, "Bo")
  expect tab.stored(:local, key) == damaged
  ask_to_remove(tab, "Cy")
  say_yes(tab)
  expect tab.stored(:local, key) is none and tab.count(css(".alert")) == 0
}

test "the comparison follows the turn until either side is chosen by hand, and again after a reload" {
  tab = open_tab("/")
  pick(tab, 1)
  rename(tab, "Aki")
  add_player(tab, "Bo")
  pick(tab, 2)
  open_link(tab, even_di())
  expect compared(tab) == ["You: stage 12.8", "Di: stage 10.0"]
  switch_to(tab, "Aki")
  expect compared(tab) == ["You: stage 7.2", "Di: stage 10.0"]
  tab.type("With this one", "Bo")
  switch_to(tab, "Bo")
  expect compared(tab) == ["Aki: stage 7.2", "You: stage 12.8"]
  tab.reload()
  tab.click("Friend")
  expect compared(tab) == ["You: stage 12.8", "Di: stage 10.0"]
}

test "the name to keep a ruler under outlasts another screen, and follows the link" {
  tab = open_tab("/")
  pick(tab, 1)
  rename(tab, "Aki")
  open_link(tab, even_di())
  tab.type("Keep it as", "Dee")
  for screen in ["Judge", "Friend"] { tab.click(screen) }
  expect tab.value("Keep it as") == "Dee"
  tab.click("Compare with the tinker")
  expect tab.value("Keep it as") == "The tinker"
  tab.click("Keep")
  tab.back()
  expect tab.value("Keep it as") == "Di"
  expect line_up_stages(tab) == ["Aki: Stage 7.2", "Di: Stage 10.0", "The tinker: Stage 13.5"]
  expect tab.texts(css(".badge")) == ["rough sketch", "from the link", "kept friend"]
  expect compared(tab) == ["You: stage 7.2", "Di: stage 10.0"]
}

test "of two pasted links the last is read, and one with anything after its margins is refused" {
  link = link_to(even_di(), "https://example.com/")
  tab = open_tab("/")
  tab.click("Friend")
  paste(tab, "{link_to(Pacing.tinker().named("Bo"), "https://example.com/")} {link}")
  expect line_up_stages(tab) == ["Di: Stage 10.0"] and tab.count(role(:alert)) == 0
  paste(tab, link + each(" what do you think?", "."))
  expect tab.texts(role(:alert)) == ["That isn't a whole link to a ruler."]
}
