import test_tabs { css }
import ./browsing { open_with, tick_in }
import ./helpers { over }

with test_tabs

test "both sides of a contradiction are listed" {
  tab = open_with([over((0, 10), (10, 20)), over((10, 20), (0, 10))])
  stated = tab.texts(css("#uncertainty"))[0]
  tab.click("Answers")
  expect tab.texts(css(".verdict")) == ["Fits", "Contradicts answer 1"]
  expect tab.texts(css(".after")) == ["±32.2%", stated]
  expect tick_in(tab, "tr:has(.danger) > :nth-child(2) svg:last-child") == 20_000
  expect tick_in(tab, "tr:has(.danger) > :nth-child(3) svg:first-child") == 0
}

test "each verdict is listed, and a reversal names the latest answer that it reverses" {
  tab = open_with([
    over((0, 4), (6, 10)), over((6, 10), (12, 16)), over((6, 10), (12, 16)), over((0, 4), (12, 16)),
    over((12, 16), (6, 10)), over((0, 3), (3, 6)), over((3, 6), (17, 20)), over((17, 20), (0, 3)),
    over((10, 11), (11, 20)),
  ])
  tab.click("Answers")
  expect tab.texts(css(".verdict")) == [
    "Fits", "Fits", "Fits", "Fits", "Contradicts answer 3", "Fits", "Fits",
    "Contradicts a chain of earlier answers", "Contradicts the ruler so far",
  ]
}
