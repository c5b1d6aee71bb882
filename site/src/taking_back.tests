import json
import random
import test_tabs { BrowserTab, css, open_tab, wait }
import ./answers { Answer }
import ./browsing {
  add_player, all_saved, answer_as_tail_watcher, answer_with, answers_of, open_with, pick,
  pick_each, play_as_tail_watcher, saved_in, shown_answer, shown_question, start_over,
  store_answers, switch_to, tabs_of_aki_and_bo, warns_of_unsaved,
}
import ./fit { Fit }
import ./helpers { over }
import ./questions { next_question }
import ./wording

with test_tabs

fn is_at_question(tab: BrowserTab, number: Int, uncertainty: Str) -> Bool {
  tab.is_visible("Question {number} of 30") and tab.texts(css("#uncertainty")) == [uncertainty]
}

fn expect_no_offer(tab: BrowserTab, reason: Str) {
  expect tab.is_disabled("Take back") and tab.texts(css("#obstacle")) == [reason]
  (saved, screen) = (all_saved(tab), tab.screen())
  tab.press("u")
  expect all_saved(tab) == saved and tab.screen() == screen
}

test "an answer that's taken back leaves no trace, and its question is asked again" {
  tab = open_tab("/")
  answer_with(tab, (10, 20))
  expect is_at_question(tab, 2, "±32.2%") and tab.texts(css("#obstacle")).join("") == ""
  tab.click("Take back")
  expect is_at_question(tab, 1, "±41.0%") and shown_question(tab) == ((0, 10), (10, 20))
  expect tab.texts(css(".feedback")) == ["Answer 1 was taken back."]
  tab.click("Halfway")
  expect tab.is_visible("Still all tanuki")

  tab.click("Judge")
  answer_with(tab, (0, 10))
  expect not tab.has_text(css(".feedback"), "taken back")
  for _ in 0..2 {
    tab.click("Answers")
    expect tab.texts(css(".verdict")) == ["Fits"]
    tab.click("Halfway")
    expect tab.is_visible("Your halfway is stage 7.2 of 20")
    tab.reload()
  }
}

test "U takes back one answer, even in the half second after it" {
  key = each("u", "shift+u")
  tab = open_tab("/")
  answer_with(tab, (0, 10))
  tab.press("2")
  expect is_at_question(tab, 3, "±23.7%")
  wait(100ms)
  tab.press(key)
  expect is_at_question(tab, 2, "±32.2%") and shown_question(tab) == ((0, 6), (9, 20))
  expect_no_offer(tab, "Only one answer can be taken back.")

  answer_with(tab, (0, 6))
  expect is_at_question(tab, 3, "±28.0%")
  tab.click("Halfway")
  expect tab.is_visible("Your halfway is stage 5.5 of 20")
  tab.click("Judge")
  tab.press(key)
  expect is_at_question(tab, 2, "±32.2%") and saved_in(tab).answers == [over((0, 10), (10, 20))]
}

test "once an answer is taken back, every screen and the link are as they were" {
  tab = open_tab("/")
  pick_each(tab, "1122221")
  before = other_screens(tab)
  pick(tab, 1)
  expect other_screens(tab) != before
  tab.click("Take back")
  expect is_at_question(tab, 8, "±17.1%") and other_screens(tab) == before
}

fn expect_contradiction_stays(tab: BrowserTab) {
  expect_no_offer(tab, "A contradiction can't be taken back.")
}

test "a contradiction can't be taken back, at once or after a visit to Answers" {
  tab = open_tab("/")
  pick_each(tab, "1122221")
  expect tab.is_enabled("Take back")
  tab.press("2")
  wait(100ms)
  expect_contradiction_stays(tab)

  // Since nothing was taken back, the pause after the answer goes on.
  tab.press("1")
  for control in ["Answers", "Judge"] { tab.click(control) }
  expect_contradiction_stays(tab)
  for _ in 0..2 {
    expect is_at_question(tab, 9, "±20.3%")
    tab.click("Answers")
    expect tab.texts(css(".verdict"))[7] == "Contradicts earlier answers taken together"
    tab.reload()
  }
}

test "an answer that fits can be taken back after a contradiction, which stays" {
  tab = open_tab("/")
  pick_each(tab, "1212")
  expect tab.has_text(css(".feedback"), "Contradicts answer 1.")
    and is_at_question(tab, 5, "±29.7%")
  expect_contradiction_stays(tab)
  pick(tab, 2)
  expect is_at_question(tab, 6, "±18.5%")
  tab.click("Take back")
  expect is_at_question(tab, 5, "±29.7%")
  expect_no_offer(tab, "Only one answer can be taken back.")
}

test "a guesser who presses U after each contradiction keeps them all" {
  set_time_limit(120s)
  tab = open_tab("/")
  var contradicting = List<Int>()
  for at, digit in "121122112212122222222112122112".bytes {
    pick(tab, if digit == '1' { 1 } else { 2 })
    tab.click("Judge")
    if tab.has_text(css(".feedback"), "Contradicts") {
      contradicting.push(at + 1)
      expect_contradiction_stays(tab)
    }
  }

  expect contradicting == [8, 12, 18, 20, 21, 22, 24, 28, 29, 30]
  tab.click("Halfway")
  expect tab.is_visible("Your halfway is stage 13.0 of 20")
  expect tab.texts(css("#evidence"))
    == ["From 30 answers, with 10 contradictions. The uncertainty is ±19.0% of the whole change."]
}

// What a tab may have slept through by the time that it answers, or be unable to do.
type Mishap = nothing | missed_opposite | missed_erasure | storage_full

// An answer is judged among all the saved ones, which may not be those that the tab was showing.
test "whatever came before, U takes back an answer that fits, and no kind of contradiction" {
  set_time_limit(120s)
  kind = each("Fits", "answer ", "a chain", "taken together", "the ruler so far")
  entries = guessers_round().entries
  at = entries.find_last_where(it => wording.verdict(it.verdict).contains(kind))
    else panic("the guesser never got that verdict")
  answer = entries[at].answer
  var earlier = entries[..at].map(it => it.answer)
  tab = open_with(earlier)

  mishap = each(Mishap.all)
  if mishap == :missed_opposite { earlier.push(answer.reversed()) }
  if mishap == :missed_erasure { earlier.clear() }
  store_answers(tab, earlier, is_heard: false)
  tab.set_storage_full(mishap == :storage_full)
  answer_with(tab, (answer.more.from, answer.more.to))

  fits = Fit.of(earlier).verdict_on(answer) == :fits
  tab.click("Judge")
  expect tab.is_enabled("Take back") == fits
  tab.press("u")
  left = if fits { earlier } else { earlier + [answer] }
  expect tab.has_text(css(".progress"), "Question {left.size + 1}")
  expect saved_in(tab).answers == if mishap == :storage_full { earlier } else { left }
}

// This guesser meets all four kinds of contradiction.
fn guessers_round() -> Fit {
  var rng = random.new(5), fit = Fit()
  for _ in 0..30 {
    fit.record(next_question(fit).answer(if rng.below(2) == 0 { :first } else { :second }))
  }

  fit
}

// What Halfway, Answers and Friend say, and the player's link.
fn other_screens(tab: BrowserTab) -> List<Text> {
  var seen = List<Text>()
  for screen in ["Halfway", "Answers", "Friend"] {
    tab.click(screen)
    seen.push(tab.screen())
  }

  seen.push(tab.value("Your link"))
  tab.click("Judge")
  seen
}

test "the offer ends at a reload or a change of turn, and the answer stays" {
  tab = open_tab("/")
  expect_no_offer(tab, "There's no answer to take back.")
  answer_with(tab, (0, 10))
  if each(false, true) {
    tab.reload()
  } else {
    add_player(tab, "Bo")
    expect_no_offer(tab, "There's no answer to take back.")
    switch_to(tab, "Player 1")
  }

  expect_no_offer(tab, "No answer was just given in this tab.")
  expect saved_in(tab).answers == [over((0, 10), (10, 20))]
}

test "starting over ends the offer, even if that can't be saved" {
  tab = open_with([over((0, 10), (10, 20))])
  pick(tab, 1)
  tab.set_storage_full(each(false, true))
  start_over(tab)
  tab.click("Judge")
  expect_no_offer(tab, "There's no answer to take back.")
}

test "the offer outlasts a new name and other screens, where U does nothing" {
  tab = open_tab("/")
  answer_with(tab, (0, 10))
  tab.click("Rename")
  tab.press_in("Name", "shift+u")
  tab.press_in("Name", "u")
  tab.type("Name", "Uma Lu")
  tab.press("enter")
  tab.click(css("#turn"))
  tab.press("u")
  tab.click(css(".option", text: "Uma Lu"))
  for control in ["Friend", "Halfway", "Answers", "Start over", "Cancel"] {
    tab.click(control)
    tab.press("u")
  }

  expect answers_of(tab, "Uma Lu") == [over((0, 10), (10, 20))]
  tab.click("Judge")
  tab.click("Take back")
  expect answers_of(tab, "Uma Lu").is_empty()
}

test "of two tabs on one turn, only the last to answer can take back" {
  (first, second) = (open_tab("/"), open_tab("/"))
  answer_with(first, (0, 10))
  answer_with(second, (0, 6))
  expect_no_offer(first, "Another tab changed your answers.")
  second.click("Take back")
  expect is_at_question(first, 2, "±32.2%") and is_at_question(second, 2, "±32.2%")
  expect_no_offer(first, "Another tab changed your answers.")
  expect_no_offer(second, "Only one answer can be taken back.")
}

test "a tab that slept through another's change takes nothing back" {
  tab = open_tab("/")
  answer_with(tab, (0, 10))
  theirs: List<Answer> =
    each([], [over((10, 20), (0, 10))], [over((0, 10), (10, 20)), over((0, 6), (9, 20))])
  store_answers(tab, theirs, is_heard: false)
  tab.click("Take back")
  expect saved_in(tab).answers == theirs and tab.is_visible("Question {theirs.size + 1} of 30")
  expect_no_offer(tab, "Another tab changed your answers.")
}

test "a tab that hears of a change only once it's been undone takes nothing back" {
  tab = open_tab("/")
  answer_with(tab, (0, 10))
  left = tab.stored(:local, "answers")
  store_answers(tab, [], is_heard: false)
  tab.store(:local, "answers", left)
  expect_no_offer(tab, "Another tab changed your answers.")
}

test "a tab that slept through another's answer, and then answered, takes back only its own" {
  tab = open_tab("/")
  missed: List<Answer> = [over((0, 10), (10, 20)), over((0, 6), (9, 20))]
  store_answers(tab, missed, is_heard: false)
  answer_with(tab, (0, 10))
  tab.click("Take back")
  expect saved_in(tab).answers == missed and is_at_question(tab, 3, "±28.0%")
}

test "taking back doesn't bring back a player who was removed" {
  (_, bo) = tabs_of_aki_and_bo()
  pick(bo, 1)
  is_heard = each(false, true)
  for (key, _) in all_saved(bo) {
    if key != "player/1" { bo.store(:local, key, none, is_heard: is_heard) }
  }

  bo.press("u")
  expect bo.stored_keys(:local) == ["player/1"] and bo.is_visible("Bo was removed in another tab")
}

test "one player's taking back leaves another's answer, and their offer" {
  (aki, bo) = tabs_of_aki_and_bo()
  answer_with(aki, (0, 10))
  answer_with(bo, (10, 20))
  aki.click("Take back")
  aki.click("Friend")
  expect aki.texts(css(".line-up .name")) == ["Bo"]
  expect aki.texts(css(".line-up .stage")) == ["Stage 12.8"]
  bo.click("Take back")
  expect answers_of(bo, "Aki").is_empty() and answers_of(bo, "Bo").is_empty()
}

test "taking back keeps damaged text, and the answers that were rescued from it" {
  text = "{json.encode(over((0, 10), (10, 20)))}?"
  tab = open_tab("/")
  tab.store(:local, "answers", text)
  pick(tab, 1)
  tab.click("Take back")
  tab.reload()
  expect saved_in(tab).answers == [over((0, 10), (10, 20))] and saved_in(tab).damaged == [text]
}

test "taking back the only unsaved answer leaves nothing to warn of" {
  tab = if each(false, true) { open_tab("/") } else { open_with([over((0, 10), (10, 20))]) }
  (saved, question) = (all_saved(tab), shown_question(tab))
  tab.set_storage_full(true)
  pick(tab, 1)
  expect warns_of_unsaved(tab)
  tab.click("Take back")
  expect not warns_of_unsaved(tab) and all_saved(tab) == saved and shown_question(tab) == question
}

test "a taking back that can't be saved is warned of, and saved with the next answer" {
  tab = open_tab("/")
  answer_with(tab, (10, 20))
  tab.set_storage_full(true)
  tab.click("Take back")
  expect warns_of_unsaved(tab) and is_at_question(tab, 1, "±41.0%")
  tab.set_storage_full(false)
  answer_with(tab, (0, 10))
  expect not warns_of_unsaved(tab) and saved_in(tab).answers == [over((0, 10), (10, 20))]
}

test "a tab with unsaved answers doesn't save one that another has taken back" {
  (first, second) = (open_tab("/"), open_tab("/"))
  answer_with(first, (0, 10))
  second.set_storage_full(true)
  pick(second, 1)
  second.set_storage_full(false)
  first.click("Take back")
  expect_no_offer(second, "Another tab changed your answers.")
  pick(second, 1)
  second.click("Take back")
  expect warns_of_unsaved(second) and saved_in(second).answers.is_empty()
}

type Step = answer | take_back | switch | start_over | visit_friend | reload

test "whatever two tabs do, each player has just the answers that weren't taken back" {
  set_time_limit(120s)
  var rng = random.new(each(1..=4))
  var steps = (Step.all + List.filled(4, Step.answer) + List.filled(4, Step.take_back)).flat_map(
    step => [(0, step), (1, step)]
  )
  rng.shuffle(edit steps)

  // The model has each player's answers, and each tab's turn and the question that it can go back
  // to.
  names: List<Text> = ["Aki", "Bo"]
  var given = List.filled(2, List<Answer>()), turns = [0, 1]
  var offers: List<((Int, Int), (Int, Int))?> = [none, none]
  (one, other) = tabs_of_aki_and_bo()
  for (side, step) in steps {
    (tab, turn) = (if side == 0 { one } else { other }, turns[side])
    before = copy given[turn]
    match step {
      :answer => {
        number = 1 + rng.below(2)
        answer = shown_answer(tab, number)
        fits = Fit.of(before).verdict_on(answer) == :fits
        given[turn].push(answer)
        offers[side] = if fits { shown_question(tab) } else { none }
        pick(tab, number)
      }
      :take_back => {
        tab.press("u")
        if offers[side].take() is some(question) {
          expect shown_question(tab) == question
          _ = given[turn].pop()
        }
      }
      :switch => {
        (turns[side], offers[side]) = (1 - turn, none)
        switch_to(tab, names[1 - turn])
      }
      :start_over if before.is_empty() => continue
      :start_over => {
        start_over(tab)
        tab.click("Judge")
        given[turn].clear()
        offers[side] = none
      }
      :visit_friend => for control in ["Friend", "Judge"] { tab.click(control) }
      :reload => {
        tab.reload()
        offers[side] = none
      }
    }

    if given[turn] != before and turns[1 - side] == turn { offers[1 - side] = none }
    expect names.map(name => answers_of(tab, name)) == given
    for i, it in [one, other] {
      expect it.is_visible("Question {given[turns[i]].size + 1} of 30")
      expect it.is_disabled("Take back") == (offers[i] is none)
    }
  }
}

test "the thirtieth answer leads to Halfway, and can be taken back from Judge" {
  set_time_limit(120s)
  tab = open_tab("/")
  play_as_tail_watcher(tab)
  expect tab.has_text(css("#evidence"), "±6.9%")
  tab.click("Judge")
  tab.click("Take back")
  expect is_at_question(tab, 30, "±7.1%")
  tab.click("Friend")
  expect tab.texts(css(".badge")) == ["rough sketch"]
  tab.click("Judge")
  answer_as_tail_watcher(tab)
  expect tab.has_text(css("#evidence"), "From 30 answers")
}

test "the pairs stay put whatever can be taken back, and the keys work after a click" {
  set_time_limit(120s)
  tab = open_tab("/")
  tab.resize(each(320, 390, 700, 1280), 700)
  pick_each(tab, "1122221")
  before = layout(tab)
  pick(tab, 1)
  tab.click("Take back")
  expect layout(tab) == before

  // This answer gets the longest verdict that there is.
  tab.press("2")
  expect tab.has_text(css(".feedback"), "taken together") and tab.is_disabled("Take back")
  expect tab.is_visible("Question 9 of 30") and layout(tab) == before
  tab.reload()
  expect layout(tab) == before and not tab.overflows_horizontally(css("html"))
}

test "the pairs stay put when the thirtieth answer is taken back" {
  set_time_limit(120s)
  tab = open_with(List.filled(29, over((0, 10), (10, 20))))
  tab.resize(each(320, 635, 650, 1280), 700)
  pick(tab, 1)
  tab.click("Judge")
  before = layout(tab)
  tab.click("Take back")
  expect tab.is_visible("Question 30 of 30") and layout(tab) == before
}

// The page's height, and where the pairs and the button are on it.
fn layout(tab: BrowserTab) -> List<F64> {
  page = tab.bounding_box(css("main"))
  boxes = [".pair:first-child", ".pair:last-child", ".take-back button"].map(
    it => tab.bounding_box(css(it))
  )
  [page.height] + boxes.flat_map(box => [box.x, box.y - page.y, box.width, box.height])
}
