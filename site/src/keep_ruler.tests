import json
import test_tabs { BrowserTab, css, open_tab }
import ./browsing {
  add_player, all_saved, ask_to_remove, compared, keep, keep_as, line_up_stages, lined_up,
  open_bare_address, open_link, pick, rename, say_yes,
}
import ./cards { Card, KeptRuler }
import ./helpers { cy, di, even_di }
import ./ruler { Ruler }

with test_tabs

test "a link saves nothing until it's kept, and a kept friend is only replaced after a yes" {
  tab = open_tab("/")
  open_link(tab, cy())
  expect lined_up(tab) == ["Cy"] and all_saved(tab).is_empty()
  open_bare_address(tab)
  expect lined_up(tab).is_empty()
  keep(tab, cy())
  expect lined_up(tab) == ["Cy"] and not tab.is_visible("Keep")
  open_bare_address(tab)
  expect lined_up(tab) == ["Cy"] and tab.texts(css(".range")) == ["Between 9.2 and 10.8"]

  before = all_saved(tab)
  open_link(tab, di())
  keep_as(tab, "cy")
  expect tab.is_visible("Replace Cy?")
  tab.click("Cancel")
  expect all_saved(tab) == before
  tab.click("Keep")
  say_yes(tab)
  expect lined_up(tab) == ["cy", "Di"] and all_saved(tab).size == 1
  open_bare_address(tab)
  expect lined_up(tab) == ["cy"] and tab.texts(css(".range")) == ["Between 7.5 and 11.0"]
}

test "the name to keep a ruler under outlasts another screen, and follows the link" {
  tab = open_tab("/")
  pick(tab, 1)
  rename(tab, "Aki")
  open_link(tab, even_di())
  tab.type("Keep it as", "Dee")
  for screen in ["Judge", "Friend"] { tab.click(screen) }
  expect tab.value("Keep it as") == "Dee"
  tab.click("Compare with the tinker")
  expect tab.value("Keep it as") == "The tinker"
  tab.click("Keep")
  tab.back()
  expect tab.value("Keep it as") == "Di"
  expect line_up_stages(tab) == ["Aki: Stage 7.2", "Di: Stage 10.0", "The tinker: Stage 13.5"]
  expect tab.texts(css(".badge")) == ["rough sketch", "from the link", "kept friend"]
  expect compared(tab) == ["You: stage 7.2", "Di: stage 10.0"]
}

// What Friend says of whether the link's ruler is kept.
fn keeping(tab: BrowserTab) -> List<Text> { tab.texts(css(".keep p")) }

test "a ruler that's kept under another name is said to be, and can be kept again" {
  (named, nameless) = (even_di(), cy().named(""))
  tab = open_tab("/")
  open_link(tab, nameless)
  keep_as(tab, "Cy")
  expect tab.is_focused("Keep")
  for _ in 0..2 {
    expect keeping(tab) == ["This ruler is already kept as Cy."]
    expect lined_up(tab) == ["Cy", "Your friend"]
    tab.reload()
    tab.click("Friend")
  }

  open_link(tab, named)
  expect keeping(tab) == ["This ruler is already kept as Cy."]
  tab.click("Keep")
  expect lined_up(tab) == ["Cy", "Di"] and all_saved(tab).size == 2
  for name in ["Cy", "Di"] {
    ask_to_remove(tab, name)
    say_yes(tab)
  }

  for (sent, sender) in [(named, "Di"), (nameless, "Your friend")] {
    open_link(tab, sent)
    expect keeping(tab) == ["The ruler from {sender} is only in this link, until you keep it."]
  }
}

// How a kept friend's ruler stands to the link's.
type Likeness = absent | same | other_mark | other_margin

test "whoever is kept, Friend names just those who have the link's ruler, or says that none does" {
  set_time_limit(120s)
  tab = open_tab("/")
  open_link(tab, di())
  var with_ruler = List<Text>()
  for number, name in ["Al", "Di", "Zoe"] {
    var kept = di()
    match each(Likeness.all) {
      :absent => continue
      :same => with_ruler.push(name)
      :other_mark =>
        kept.ruler = Ruler(kept.ruler.marks.map(it => if it == 950 { 951 } else { it }))
      :other_margin => kept.margins[19] += 1
    }

    tab.store(:local, "friend/{number + 2}/x", json.encode(Card {
      name,
      ruler: KeptRuler.of(kept),
    }))
  }

  expect keeping(tab) == match with_ruler {
    [] => ["The ruler from Di is only in this link, until you keep it."]
    ["Di"] => []
    else => ["This ruler is already kept as {wording.series(with_ruler)}."]
  }

  // Only keeping it under its own name takes the link out of the line-up.
  expect tab.is_visible("Keep") == not with_ruler.has("Di")
  expect tab.texts(css(".badge")).has("from the link") == not with_ruler.has("Di")
}

test "a kept friend's damaged text is announced, rescued from, and kept until they're removed" {
  tab = open_tab("/")
  keep(tab, cy())
  open_bare_address(tab)
  (key, text) = all_saved(tab)[0]
  is_ruler_whole = each(false, true)
  damaged = if is_ruler_whole { "{text}?" } else { text.replace("-100-", "-x-") }
  tab.store(:local, key, damaged)
  expect tab.has_text(css(".alert"), "saved for Cy couldn't be read")
  expect lined_up(tab) == if is_ruler_whole { ["Cy"] } else { [] }
  add_player(tab, "Bo")
  expect tab.stored(:local, key) == damaged
  ask_to_remove(tab, "Cy")
  say_yes(tab)
  expect tab.stored(:local, key) is none and tab.count(css(".alert")) == 0
}
