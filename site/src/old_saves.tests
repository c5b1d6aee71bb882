// What earlier versions of the page saved or sent still reads as it did.
import test_tabs { css, open_blank_tab }
import ./browsing { all_saved, line_up_stages, pick, turn_in }

with test_tabs

test "players, a kept friend, answers and a turn open as they were saved, and nothing is rewritten" {
  marks = "0-50-100-150-200-250-300-350-400-450-500-550-600-650-700-750-800-850-900-950-1000"
  margins = "0-{"40-".repeat(19)}0"
  texts: List<(Text, Text)> = [
    (
      "answers",
      `{"answers":[{"more":{"from":0,"to":10},"less":{"from":10,"to":20}}],"damaged":[]}`,
    ),
    (
      "friend/2/x",
      `{"name":"Di","ruler":{"marks":"` + marks + `","margins":"` + margins + `"},"damaged":[]}`,
    ),
    ("player/1", `{"name":"Aki","damaged":[]}`),
    ("player/3/y", `{"name":"Bo","damaged":[]}`),
  ]
  tab = open_blank_tab()
  for (key, text) in texts { tab.store(:local, key, text) }
  tab.store(:session, "turn", "player/3/y z")
  tab.visit("/")
  expect turn_in(tab) == "Bo"
    and tab.is_visible("Question 1 of 30")
    and tab.count(css(".alert")) == 0
  expect all_saved(tab) == texts and tab.stored(:session, "turn") == "player/3/y z"

  pick(tab, 2)
  expect tab.stored(:local, "answers/player/3/y")
    == `{"answers":[{"more":{"from":10,"to":20},"less":{"from":0,"to":10}}],"damaged":[]}`
  tab.click("Friend")
  expect line_up_stages(tab) == ["Aki: Stage 7.2", "Di: Stage 10.0", "Bo: Stage 12.8"]
}
