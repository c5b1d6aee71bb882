// Every screen fits a phone.
import test_tabs { css }
import ./browsing { open_crowded, open_with }
import ./helpers { over }
import ./pacing { Pacing }
import ./sharing { link_to }

with test_tabs

test "every screen fits a phone" {
  set_time_limit(120s)
  tab = open_with([over((0, 10), (10, 20))])
  tab.resize(360, 800)
  for control in ["Halfway", "Friend", "Compare with the tinker", "Answers", "Judge"] {
    tab.click(control)
    expect not tab.overflows_horizontally(css("html"))
  }
}

test "every screen and dialog fits a phone with 24 long names" {
  set_time_limit(120s)
  tab = open_crowded()
  tab.set_frame_rate(4)
  tab.resize(360, 800)
  tab.visit(link_to(Pacing.tinker().named("M".repeat(30)), "/"))
  for control in ["Halfway", "Answers", "Judge", "Friend"] {
    tab.click(control)
    expect not tab.overflows_horizontally(css("html"))
  }

  tab.type("Compare this ruler", "{"W".repeat(28)}24")
  expect tab.count(css(".line-up li")) == 25 and tab.count(css(".clearest")) == 1
  expect not tab.overflows_horizontally(css("html, .plate"))
  for (control, opened) in [
    ("Rename", "dialog"), ("Remove…", "dialog"), (css("#turn"), "[role=menu]"),
  ] {
    tab.click(control)
    box = tab.bounding_box(css(opened))
    expect box.x >= 0.0 and box.x + box.width <= 360.0 and box.y + box.height <= 800.0
    expect not tab.overflows_horizontally(css(opened))
    tab.press("escape")
  }

  tab.click("Remove…")
  tab.click("Remove {"W".repeat(28)}24")
  expect not tab.overflows_horizontally(css("dialog"))
}

test "a page of answers is compact on a phone" {
  set_time_limit(120s)
  tab = open_with(List.filled_by(30, i => over((0, 10), (10 + i % 5, 20))))
  tab.resize(390, 800)
  tab.click("Answers")
  expect tab.count(css(".verdict")) == 25 and tab.bounding_box(css("main")).height < 2400.0
  expect not tab.overflows_horizontally(css("html, .answers"))
}

test "each heading of Answers has room of its own on a phone" {
  set_time_limit(120s)
  tab = open_with([over((0, 10), (10, 20))])
  tab.resize(each(320, 390), 800)
  tab.click("Answers")
  expect tab.texts(css("thead th")) == [
    "Answer",
    "More different",
    "Less different",
    "Against the earlier ones",
    "Uncertainty after",
  ]

  boxes = List.filled_by(5, i => tab.bounding_box(css("thead th:nth-child({i + 1})")))
  for i, one in boxes {
    expect not tab.overflows_horizontally(css("thead th:nth-child({i + 1})"))
    for other in boxes[i + 1..] {
      expect other.x - (one.x + one.width) >= 3.0 or other.y - (one.y + one.height) >= 3.0
    }
  }
}
