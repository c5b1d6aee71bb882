// What earlier versions of the page saved or sent still reads as it did.
import test_tabs { css, open_blank_tab, open_tab }
import ./browsing { add_player, all_saved, answer_with, line_up_stages, open_with, pick, turn_in }
import ./helpers { over }
import ./sharing { read_link }
import ./stages { Stage }

with test_tabs

test "players, a kept friend, answers and a turn open as they were saved, and nothing is rewritten" {
  marks = "0-50-100-150-200-250-300-350-400-450-500-550-600-650-700-750-800-850-900-950-1000"
  margins = "0-{"40-".repeat(19)}0"
  texts: List<(Text, Text)> = [
    (
      "answers",
      `{"answers":[{"more":{"from":0,"to":10},"less":{"from":10,"to":20}}],"damaged":[]}`,
    ),
    (
      "friend/2/x",
      `{"name":"Di","ruler":{"marks":"` + marks + `","margins":"` + margins + `"},"damaged":[]}`,
    ),
    ("player/1", `{"name":"Aki","damaged":[]}`),
    ("player/3/y", `{"name":"Bo","damaged":[]}`),
  ]
  tab = open_blank_tab()
  for (key, text) in texts { tab.store(:local, key, text) }
  tab.store(:session, "turn", "player/3/y z")
  tab.visit("/")
  expect turn_in(tab) == "Bo"
    and tab.is_visible("Question 1 of 30")
    and tab.count(css(".alert")) == 0
  expect all_saved(tab) == texts and tab.stored(:session, "turn") == "player/3/y z"

  pick(tab, 2)
  expect tab.stored(:local, "answers/player/3/y")
    == `{"answers":[{"more":{"from":10,"to":20},"less":{"from":0,"to":10}}],"damaged":[]}`
  tab.click("Friend")
  expect line_up_stages(tab) == ["Aki: Stage 7.2", "Di: Stage 10.0", "Bo: Stage 12.8"]
}

// An earlier version wrote this text and this link, and showed the link's sender these figures.
test "saved answers are judged afresh, but a link that was sent reads as it did" {
  tab = open_tab("/")
  tab.store(
    :local,
    "answers",
    `{"answers":[{"more":{"from":0,"to":10},"less":{"from":10,"to":20}},`
      + `{"more":{"from":10,"to":20},"less":{"from":0,"to":10}},`
      + `{"more":{"from":0,"to":9},"less":{"from":9,"to":20}}],"damaged":[]}`,
  )
  link = "/?name=Aki"
    + "&marks=0-117-217-302-407-496-550-592-627-657-687-713-738-762-789-818-849-882-919-959-1000"
    + "&margins=0-52-48-45-50-46-43-42-43-43-43-44-44-44-45-48-52-54-49-33-0"
  tab.visit(link)
  tab.click("Friend")
  expect tab.texts(css(".portrait-friend strong")) == ["Aki: stage 5.1"]
  expect tab.texts(css(".portrait-friend .caption")) == ["Between 4.4 and 6.1"]
  expect read_link(link)?.uncertainty() == 54
  tab.click("Answers")
  expect tab.texts(css(".verdict")) == ["Fits", "Contradicts answer 1", "Fits"]
}

test "what was saved before is Player 1's, and a new player starts afresh and keeps the turn" {
  tab = open_with([over((0, 10), (10, 20)), over((10, 20), (0, 10)), over((0, 9), (9, 20))])
  expect turn_in(tab) == "Player 1" and tab.texts(css("#uncertainty")) == ["±27.2%"]
  add_player(tab, "Bo")
  expect tab.is_visible("Question 1 of 30") and tab.texts(css("#uncertainty")) == ["±41.0%"]
  answer_with(tab, (10, 20))
  tab.click("Answers")
  expect tab.texts(css(".verdict")) == ["Fits"] and turn_in(tab) == "Bo"
  tab.click("Halfway")
  expect tab.is_visible("Your halfway is stage 12.8 of 20") and turn_in(tab) == "Bo"
  tab.reload()
  expect turn_in(tab) == "Bo" and tab.is_visible("Question 2 of 30")

  other = open_tab("/")
  expect turn_in(other) == "Player 1" and other.is_visible("Question 4 of 30")
  expect other.texts(css("#uncertainty")) == ["±27.2%"]
}

test "a turn that an earlier version saved, as just an id, is still that player's" {
  tab = open_tab("/")
  tab.store(:local, "player/1", `{"name":"Aki"}`)
  tab.store(:local, "player/2/x", `{"name":"Bo"}`)
  tab.store(:session, "turn", "player/2/x", is_heard: false)
  tab.reload()
  expect turn_in(tab) == "Bo"
}
