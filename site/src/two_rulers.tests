import test_tabs { BrowserTab, css, open_tab }
import ./browsing { compare, keep, tick_in }
import ./helpers { cy, di }

with test_tabs

fn compare_cy_with(sent: Pacing, is_cy_first: Bool) -> BrowserTab {
  tab = open_tab("/")
  keep(tab, cy())
  keep(tab, sent)
  if is_cy_first { compare(tab, "Cy", "Di") } else { compare(tab, "Di", "Cy") }
  tab
}

test "rulers whose halfways agree differ at some stages, and the clearest is named" {
  var sent = di()
  (margin, named, for_cy, for_di) = each((50, 5, "25.0%", "40.0%"), (90, 4, "20.0%", "32.0%"))
  sent.margins[5] = margin
  tab = compare_cy_with(sent, each(false, true))
  expect tab.is_visible("Their halfways can't be told apart yet")
  expect tab.has_text(css("#differing"), "at stages 4, 5 and 6.")

  // The two rulers are drawn first, and then the line for each stage.
  expect tab.count(css(".differs")) == 3 and tab.count(css(".differs circle")) == 6
  expect [4, 5, 6].all(stage => tab.count(css(".differs:nth-of-type({stage + 3})")) == 1)
  expect tab.is_visible("The clearest difference is at stage {named}")
  expect tick_in(tab, ".clearest svg") == named * 1000
  expect tab.texts(css(".clearest p")).sorted()
    == ["Cy: {for_cy} of the way", "Di: {for_di} of the way"]
}

test "four or more differing stages in a row are given as a range" {
  (margin, listed) = each((10, "stages 2 to 8"), (50, "stages 4, 5 and 6"))
  tab = compare_cy_with(di(margin: margin), true)
  expect tab.has_text(css("#differing"), "That's at {listed}.")
}

test "rulers that differ nowhere say so" {
  tab = compare_cy_with(di(margin: 110), each(false, true))
  expect tab.is_visible("No stage tells these rulers apart yet") and tab.count(css(".differs")) == 0
}
