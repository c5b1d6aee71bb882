// Steps and questions that the page tests share.
import json
import test_tabs { BrowserTab, css, open_tab, wait }
import ./answers { Answer }
import ./cards { Card, KeptRuler }
import ./helpers { di, over, saved_text }
import ./pacing { Pacing }
import ./saved { Saved }
import ./sharing { link_to }

pub fn open_with(answers: List<Answer>, browser: Str = "tab") -> BrowserTab {
  tab = open_tab("/", browser: browser)
  store_answers(tab, answers)
  tab.reload()
  tab
}

// Only a real browser puts a page to sleep for Back to wake, and asking for a size calls for one.
pub fn open_in_chromium() -> BrowserTab {
  tab = open_tab("/")
  _ = tab.bounding_box(css("main"))
  tab
}

// 20 players who have an answer each, and 4 kept friends, all with the widest names there can be.
pub fn open_crowded() -> BrowserTab {
  tab = open_with([over((0, 10), (10, 20))])
  for number in 1..=24 {
    name = "{"W".repeat(28)}{number.zero_pad(2)}"
    if number > 20 {
      tab.store(:local, "friend/{number}/x", json.encode(Card { name, ruler: KeptRuler.of(di()) }))
    } else if number > 1 {
      id = "player/{number}/x"
      tab.store(:local, id, json.encode(Card { name }))
      store_answers(tab, [over((0, number - 1), (number - 1, 20))], id: id)
    } else {
      tab.store(:local, "player/1", json.encode(Card { name }))
    }
  }

  tab
}

// This is spelled out apart from roster.stet, so that a change to the keys gets noticed.
fn key_of_answers(id: Str) -> Text {
  if id == "player/1" { "answers" } else { "answers/{id}" }
}

// Saves a player's answers as another tab would. A tab that's asleep doesn't hear of that.
pub fn store_answers(
  tab: BrowserTab,
  answers: [Answer],
  id: Str = "player/1",
  is_heard: Bool = true,
) {
  tab.store(:local, key_of_answers(id), saved_text(answers), is_heard: is_heard)
}

pub fn saved_in(tab: BrowserTab) -> Saved {
  json.try_decode<Saved>(tab.stored(:local, "answers") else "")
    else panic("nothing readable is saved")
}

// The answers that are saved for the player of this name.
pub fn answers_of(tab: BrowserTab, name: Str) -> List<Answer> {
  id = tab.stored_keys(:local).first_where(key => {
    json.try_decode<Card>(tab.stored(:local, key) else "")?.name == name
  }) else panic("{name} isn't saved")

  text = tab.stored(:local, key_of_answers(id)) else "\{}"
  json.try_decode<Saved>(text)?.answers else panic("{name}'s answers can't be read")
}

// The first tab is on Aki's turn, and the second on Bo's.
pub fn tabs_of_aki_and_bo() -> (BrowserTab, BrowserTab) {
  (aki, bo) = (open_tab("/"), open_tab("/"))
  rename(aki, "Aki")
  add_player(bo, "Bo")
  (aki, bo)
}

// Aki's halfway is stage 7.2 and Bo's is 12.8. It's Bo's turn.
pub fn open_with_two_rulers() -> BrowserTab {
  tab = open_with([over((0, 10), (10, 20))])
  rename(tab, "Aki")
  add_player(tab, "Bo")
  answer_with(tab, (10, 20))
  tab
}

pub fn turn_in(tab: BrowserTab) -> Text { tab.texts(css("#turn strong")).join("") }

pub fn switch_to(tab: BrowserTab, name: Str) {
  tab.click(css("#turn"))
  tab.click(css(".option", text: name))
}

pub fn add_player(tab: BrowserTab, name: Str) {
  tab.click("Add player")
  tab.type("Name", name)
  tab.press("enter")
}

pub fn rename(tab: BrowserTab, name: Str) {
  tab.click("Rename")
  tab.type("Name", name)
  tab.press("enter")
}

// Stops at the question, which the caller answers.
pub fn ask_to_remove(tab: BrowserTab, name: Str) {
  tab.click("Remove…")
  tab.click("Remove {name}")
}

// This stops at its question too.
pub fn ask_to_start_over(tab: BrowserTab) {
  tab.click("Answers")
  tab.click("Start over")
}

// Leaves the tab under Answers.
pub fn start_over(tab: BrowserTab) {
  ask_to_start_over(tab)
  tab.click("Erase")
}

pub fn say_yes(tab: BrowserTab) { tab.click(css(".confirm-buttons .danger")) }

pub fn all_saved(tab: BrowserTab) -> List<(Text, Text)> {
  tab.stored_keys(:local).map(key => (key, tab.stored(:local, key) else ""))
}

// The two stages that are drawn on a button.
pub fn shown_pair(tab: BrowserTab, number: Int) -> (Int, Int) {
  (
    tick_in(tab, ".pair:nth-child({number}) svg:first-child") / 1000,
    tick_in(tab, ".pair:nth-child({number}) svg:last-child") / 1000,
  )
}

pub fn shown_question(tab: BrowserTab) -> ((Int, Int), (Int, Int)) {
  (shown_pair(tab, 1), shown_pair(tab, 2))
}

// The answer that choosing this pair would give.
pub fn shown_answer(tab: BrowserTab, number: Int) -> Answer {
  over(shown_pair(tab, number), shown_pair(tab, 3 - number))
}

pub fn warns_of_unsaved(tab: BrowserTab) -> Bool { tab.has_text(css("body"), "couldn't be saved") }

pub fn tick_in(tab: BrowserTab, selector: Str) -> Int {
  tab.attribute(css(selector), "data-tick")?.to_int() else panic("no shape at {selector}")
}

pub fn pick(tab: BrowserTab, number: Int) {
  tab.click("Pair {number} differs more")
  wait(1s)
}

// Takes the pairs to choose as digits, such as "121".
pub fn pick_each(tab: BrowserTab, digits: Str) {
  for digit in digits.bytes {
    pick(tab, if digit == '1' { 1 } else { 2 })
  }
}

pub fn answer_with(tab: BrowserTab, pair: (Int, Int)) {
  pick(
    tab,
    [1, 2].first_where(it => shown_pair(tab, it) == pair) else panic("that pair isn't shown"),
  )
}

// Plays a round as someone who sees each of the first five steps as three times as big as a later
// one. That puts their halfway at stage 5.
pub fn play_as_tail_watcher(tab: BrowserTab) {
  for _ in 0..30 { answer_as_tail_watcher(tab) }
}

pub fn answer_as_tail_watcher(tab: BrowserTab) {
  (first, second) = shown_question(tab)
  pick(tab, if seen_size(first) >= seen_size(second) { 1 } else { 2 })
}

fn seen_size(pair: (Int, Int)) -> Int { pair.1 - pair.0 + 2 * (min(pair.1, 5) - min(pair.0, 5)) }

// Each place in the line-up, as in "Aki: Stage 7.2".
pub fn line_up_stages(tab: BrowserTab) -> List<Text> {
  (names, stages) = (lined_up(tab), tab.texts(css(".line-up .stage")))
  List.filled_by(names.size, i => "{names[i]}: {stages[i]}")
}

pub fn lined_up(tab: BrowserTab) -> List<Text> { tab.texts(css(".line-up .name")) }

pub fn compared(tab: BrowserTab) -> List<Text> { tab.texts(css(".portraits strong")) }

pub fn compare(tab: BrowserTab, first: Str, second: Str) {
  tab.type("Compare this ruler", first)
  tab.type("With this one", second)
}

pub fn open_link(tab: BrowserTab, sent: Pacing) {
  tab.visit(link_to(sent, "/"))
  tab.click("Friend")
}

pub fn keep(tab: BrowserTab, sent: Pacing) {
  open_link(tab, sent)
  tab.click("Keep")
}

pub fn keep_as(tab: BrowserTab, name: Str) {
  tab.type("Keep it as", name)
  tab.click("Keep")
}

pub fn open_bare_address(tab: BrowserTab) {
  tab.visit("/")
  tab.click("Friend")
}

pub fn paste(tab: BrowserTab, text: Str) {
  tab.paste("Their link", text)
  tab.click("Compare")
}
