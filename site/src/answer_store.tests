import random
import test_tabs { css, open_tab, role }
import ./browsing {
  add_player, answer_with, answers_of, ask_to_start_over, open_with, pick, saved_in, shown_answer,
  start_over, store_answers, switch_to, warns_of_unsaved,
}
import ./helpers { over, saved_text_of }

with test_tabs

test "answers from two tabs are all kept" {
  (one, other) = (open_tab("/"), open_tab("/"))
  one.click("Pair 1 differs more")
  pick(other, 2)
  expect one.is_visible("Question 3 of 30") and other.is_visible("Question 3 of 30")
}

test "a tab that slept through another's answer adds to it, and saves the pair that it showed" {
  tab = open_with([over((0, 10), (10, 20))])
  missed: List<Answer> = [over((0, 10), (10, 20)), over((9, 12), (0, 2))]
  store_answers(tab, missed, is_heard: false)
  shown = shown_answer(tab, 1)
  pick(tab, 1)
  expect saved_in(tab).answers == missed + [shown]
}

type Step = choose_first | choose_second | reload | visit_friend | keep_answers | erase_answers

test "whatever two tabs do, what's saved is each answer since the last erasure" {
  set_time_limit(120s)
  var rng = random.new(each(1..=4))
  var steps = Step.all.flat_map(step => [(false, step), (true, step)])
  rng.shuffle(edit steps)

  var model: List<Answer> = [over((0, 10), (10, 20))]
  (one, other) = (open_with(model), open_tab("/"))
  for (is_other, step) in steps {
    tab = if is_other { other } else { one }
    match step {
      :choose_first | :choose_second => {
        number = if step == :choose_first { 1 } else { 2 }
        model.push(shown_answer(tab, number))
        pick(tab, number)
      }
      :reload => tab.reload()
      _ if model.is_empty() => continue
      :visit_friend => {
        tab.click("Friend")
        tab.click("Compare with the tinker")
        tab.press("1")
      }
      :keep_answers | :erase_answers => {
        ask_to_start_over(tab)
        tab.click(if step == :erase_answers { "Erase" } else { "Cancel" })
        if step == :erase_answers { model.clear() }
      }
    }

    tab.click("Judge")
    expect saved_in(tab).answers == model
    expect [one, other].all(it => it.is_visible("Question {model.size + 1} of 30"))
  }
}

// There's no stage 99, so this answer can't be read.
const past_the_end = `{"more":{"from":9,"to":99},"less":{"from":0,"to":2}}`

test "an unreadable answer is pointed out, and the next click keeps it and the others" {
  whole: List<Answer> = [over((0, 10), (10, 20)), over((5, 10), (0, 4))]
  text = saved_text_of([json.encode(whole[0]), "\n{past_the_end}", "\n{json.encode(whole[1])}"])
  tab = open_tab("/")
  tab.store(:local, "answers", text)
  tab.reload()
  expect tab.is_visible("Question 3 of 30") and tab.has_text(css(".alert"), "couldn't be read")
  pick(tab, 1)
  tab.reload()
  expect tab.is_visible("Question 4 of 30") and tab.has_text(css(".alert"), "couldn't be read")
  expect saved_in(tab).answers[..2] == whole
  expect saved_in(tab).damaged == [text]

  start_over(tab)
  expect tab.count(css(".alert")) == 0 and saved_in(tab) == Saved()
}

test "saved answers that make no sense give a fresh start, and the page says why" {
  tab = open_tab("/")
  tab.store(:local, "answers", saved_text_of([past_the_end]))
  tab.reload()
  expect tab.is_visible("Question 1 of 30") and tab.has_text(css(".alert"), "couldn't be read")
}

test "one player's damaged answers are announced and rescued for them alone" {
  tab = open_with([over((0, 10), (10, 20))])
  add_player(tab, "Bo")
  answer_with(tab, (10, 20))
  key = tab.stored_keys(:local).first_where(it => it.starts_with("answers/")) else panic("no key")
  tab.store(:local, key, "{tab.stored(:local, key) else ""}?")
  expect tab.has_text(css(".alert"), "couldn't be read") and tab.is_visible("Question 2 of 30")
  switch_to(tab, "Player 1")
  expect tab.count(css(".alert")) == 0 and tab.is_visible("Question 2 of 30")
}

test "a full browser says that it couldn't save, and catches up once there's room" {
  tab = open_with([over((0, 10), (10, 20))])
  tab.set_storage_full(true)
  pick(tab, 1)
  expect warns_of_unsaved(tab)
  expect saved_in(tab).answers == [over((0, 10), (10, 20))]
  tab.set_storage_full(false)
  pick(tab, 1)
  expect saved_in(tab).answers.size == 3
}

test "a tab that has stopped saving goes on saying so" {
  (tab, other) = (open_with([over((0, 10), (10, 20))]), open_tab("/"))
  tab.set_storage_full(true)
  pick(tab, 1)
  expect warns_of_unsaved(tab) and tab.count(css(".alert button")) == 0

  // There's room again, but this tab won't write over what the other one has saved.
  tab.set_storage_full(false)
  pick(other, 2)
  pick(tab, 1)
  expect tab.is_visible("Question 4 of 30") and saved_in(tab).answers.size == 2
  expect warns_of_unsaved(tab)
}

test "whatever goes wrong, a tab warns of unsaved answers just when it has some" {
  set_time_limit(120s)
  var rng = random.new(each(1..=6))
  tabs = [open_with([over((0, 10), (10, 20))]), open_tab("/")]

  // The model has each tab's answers, for as long as they aren't the saved ones. With the fifth
  // seed, a tab that has fallen behind happens to give the very answers that the other has saved.
  var held: List<List<Answer>?> = [none, none]
  for _ in 0..10 {
    number = rng.below(2)
    tab = tabs[number]
    tab.set_storage_full(rng.below(2) == 0)
    answers = (held[number] else saved_in(tab).answers) + [shown_answer(tab, 1)]
    pick(tab, 1)
    held[number] = if saved_in(tab).answers == answers { none } else { answers }
    for i, it in tabs { expect warns_of_unsaved(it) == (held[i] is not none) }
  }
}

test "answers that couldn't be saved outlast a change of turn, and stay with their player" {
  tab = open_tab("/")
  add_player(tab, "Bo")
  tab.set_storage_full(true)
  answer_with(tab, (10, 20))
  tab.set_storage_full(false)
  switch_to(tab, "Player 1")
  answer_with(tab, (0, 10))
  expect tab.has_text(role(:alert), "The latest changes for Bo couldn't be saved")
  switch_to(tab, "Bo")
  second = shown_answer(tab, 1)
  pick(tab, 1)
  expect answers_of(tab, "Bo") == [over((10, 20), (0, 10)), second]
  expect answers_of(tab, "Player 1") == [over((0, 10), (10, 20))] and tab.count(role(:alert)) == 0
}
