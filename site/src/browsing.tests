// Steps and questions that the page tests share.
import json
import test_tabs { BrowserTab, css, open_tab, wait }
import ./answers { Answer }
import ./saved { Saved }

pub fn open_with(answers: List<Answer>, browser: Str = "tab") -> BrowserTab {
  tab = open_tab("/", browser: browser)
  tab.store(:local, "answers", "\{\"answers\":{json.encode(answers)}}")
  tab.reload()
  tab
}

pub fn saved_in(tab: BrowserTab) -> Saved {
  json.try_decode<Saved>(tab.stored(:local, "answers") else "")
    else panic("nothing readable is saved")
}

// The two stages that are drawn on a button.
pub fn shown_pair(tab: BrowserTab, number: Int) -> (Int, Int) {
  (
    tick_in(tab, ".pair:nth-child({number}) svg:first-child") / 1000,
    tick_in(tab, ".pair:nth-child({number}) svg:last-child") / 1000,
  )
}

pub fn tick_in(tab: BrowserTab, selector: Str) -> Int {
  tab.attribute(css(selector), "data-tick")?.to_int() else panic("no shape at {selector}")
}

pub fn pick(tab: BrowserTab, number: Int) {
  tab.click("Pair {number} differs more")
  wait(1s)
}

// Plays a round as someone who sees each of the first five steps as three times as big as a later
// one. That puts their halfway at stage 5.
pub fn play_as_tail_watcher(tab: BrowserTab) {
  for _ in 0..30 {
    (first, second) = (shown_pair(tab, 1), shown_pair(tab, 2))
    pick(tab, if seen_size(first) >= seen_size(second) { 1 } else { 2 })
  }
}

fn seen_size(pair: (Int, Int)) -> Int { pair.1 - pair.0 + 2 * (min(pair.1, 5) - min(pair.0, 5)) }
