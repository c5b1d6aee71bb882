// Adding, switching, renaming and removing people, which covers people.stet too.
import random
import test_tabs { css, open_tab, role, wait }
import ./answers { Answer }
import ./browsing {
  add_player, all_saved, answer_with, answers_of, ask_to_remove, keep, keep_as, lined_up,
  open_bare_address, open_with, pick, rename, say_yes, shown_answer, start_over, switch_to,
  tabs_of_aki_and_bo, turn_in,
}
import ./helpers { cy, di, over }

with test_tabs

test "Player 1 stays when another is added, even with no answers" {
  tab = open_tab("/")
  expect tab.stored_keys(:local).is_empty()
  add_player(tab, "Bo")
  expect turn_in(open_tab("/")) == "Player 1"
}

test "renaming keeps the answers, and may change just the case" {
  tab = open_tab("/")
  add_player(tab, "Bo")
  answer_with(tab, (10, 20))
  rename(tab, "BO")
  expect turn_in(tab) == "BO" and answers_of(tab, "BO") == [over((10, 20), (0, 10))]
  rename(tab, "player 1")
  expect tab.texts(role(:alert)) == ["There's already a player called Player 1."]
}

test "a digit that's typed in a name, or in the list of players, answers no question" {
  tab = open_tab("/")
  add_player(tab, "R2")
  rename(tab, "1 2")
  tab.click("Add player")
  tab.press_in("Cancel", "1")
  tab.click("Cancel")
  tab.click(css("#turn"))
  tab.press("1")
  tab.press("escape")
  wait(1s)
  expect answers_of(tab, "1 2").is_empty() and answers_of(tab, "Player 1").is_empty()

  // The keys work again as soon as a player has been chosen.
  switch_to(tab, "Player 1")
  tab.press("1")
  expect turn_in(tab) == "Player 1" and answers_of(tab, "Player 1").size == 1
}

test "a player whose name is lost keeps their answers, and the text is kept until they start over" {
  tab = open_tab("/")
  add_player(tab, "Bo")
  answer_with(tab, (10, 20))
  key = tab.stored_keys(:local).last() else panic("no key")
  tab.store(:local, key, "scribble")
  expect turn_in(tab) == "Player 2" and tab.is_visible("Question 2 of 30")
  rename(tab, "Bo")
  expect tab.has_text(css(".alert"), "couldn't be read")
  expect (tab.stored(:local, key) else "").contains("scribble")
  start_over(tab)
  expect tab.count(css(".alert")) == 0 and turn_in(tab) == "Bo"
  expect not (tab.stored(:local, key) else "").contains("scribble")
}

test "a full browser refuses a new player or a new name, and says why" {
  tab = open_tab("/")
  tab.set_storage_full(true)
  if each(false, true) { add_player(tab, "Bo") } else { rename(tab, "Bo") }
  expect tab.has_text(role(:alert), "storage is full")
  tab.click("Cancel")
  expect turn_in(tab) == "Player 1"
}

test "a name that another tab has just taken is refused, even if this tab slept through that" {
  tab = open_tab("/")
  tab.store(:local, "player/1", `{"name":"Player 1"}`, is_heard: false)
  tab.store(:local, "player/2/x", `{"name":"Bo"}`, is_heard: false)
  add_player(tab, "bo")
  expect tab.texts(role(:alert)) == ["There's already a player called Bo."]
}

test "two tabs answer by turns, and one whose player is removed takes no more answers" {
  set_time_limit(120s)
  (aki, bo) = tabs_of_aki_and_bo()
  var given = List.filled(2, List<Answer>())
  for _ in 0..3 {
    for i, tab in [aki, bo] {
      given[i].push(shown_answer(tab, 1 + i))
      pick(tab, 1 + i)
    }
  }

  expect [answers_of(aki, "Aki"), answers_of(aki, "Bo")] == given
  ask_to_remove(bo, "Aki")
  expect bo.is_visible("Remove Aki?")
  say_yes(bo)
  expect aki.is_visible("Aki was removed in another tab") and turn_in(bo) == "Bo"
  saved = all_saved(aki)
  expect saved.size == 2 and answers_of(aki, "Bo") == given[1]
  aki.press("1")
  aki.reload()
  aki.press("1")
  wait(1s)
  expect all_saved(aki) == saved and aki.has_text(role(:alert), "was removed in another tab")

  switch_to(aki, "Bo")
  aki.press("1")
  expect answers_of(aki, "Bo").size == 4
}

test "a tab that slept through its player's removal gives the answer to nobody" {
  (_, bo) = tabs_of_aki_and_bo()
  for (key, _) in all_saved(bo) {
    if key != "player/1" { bo.store(:local, key, none, is_heard: false) }
  }

  expect turn_in(bo) == "Bo"
  pick(bo, 1)
  expect bo.stored_keys(:local) == ["player/1"] and bo.is_visible("Bo was removed in another tab")
}

test "a newcomer doesn't get the tab of someone who was removed, even with the same name" {
  (aki, bo) = tabs_of_aki_and_bo()
  ask_to_remove(aki, "Bo")
  say_yes(aki)
  add_player(aki, "Bo")
  bo.press("1")
  expect turn_in(bo) == "" and answers_of(aki, "Bo").is_empty()
}

test "removing asks first, leaves no copy, and passes this tab's turn on" {
  (aki, bo) = tabs_of_aki_and_bo()
  pick(bo, 1)
  bos = all_saved(bo).filter(((key, _)) => key != "player/1")
  for key in ["answers", "answers.replaced", "answers.unread"] { aki.store(:local, key, "[7") }
  before = all_saved(aki)
  ask_to_remove(aki, "Aki")
  aki.click("Cancel")
  expect all_saved(aki) == before
  aki.click("Remove Aki")
  say_yes(aki)
  expect all_saved(aki) == bos and turn_in(aki) == "Bo" and turn_in(open_tab("/")) == "Bo"
}

test "the last player can't be removed, even by two tabs that ask at once" {
  (aki, bo) = tabs_of_aki_and_bo()
  ask_to_remove(aki, "Bo")
  ask_to_remove(bo, "Aki")
  say_yes(aki)
  say_yes(bo)
  expect bo.is_visible(css("[role=alert]", text: "The last player can't be removed."))
  expect bo.is_disabled("Remove Aki") and turn_in(open_tab("/")) == "Aki"
}

test "a yes or a new name that comes after a removal doesn't bring the player back" {
  (aki, bo) = tabs_of_aki_and_bo()
  pick(bo, 1)
  is_renaming = each(false, true)
  bo.click("Answers")
  bo.click(if is_renaming { "Rename" } else { "Start over" })
  expect bo.is_visible(if is_renaming { "Rename Bo" } else { "Start over as Bo?" })
  ask_to_remove(aki, "Bo")
  say_yes(aki)
  bo.click(if is_renaming { "Save" } else { "Erase" })
  expect aki.stored_keys(:local) == ["player/1"]
}

type Step = answer | add | switch | rename | start_over | remove | reload

test "whatever two tabs do, each player has just the answers given under their name" {
  set_time_limit(120s)
  var rng = random.new(each(1..=4))
  var steps = (Step.all + List.filled(4, Step.answer)).flat_map(step => [(0, step), (1, step)])
  rng.shuffle(edit steps)

  // The model is the players in the order that they came, and the name on each tab's turn.
  var players: List<(Text, List<Answer>)> = [("Aki", []), ("Bo", [])]
  var turns: List<Text> = ["Aki", "Bo"]
  (aki, bo) = tabs_of_aki_and_bo()
  for count, (side, step) in steps {
    tab = if side == 0 { aki } else { bo }
    own = players.find_where(it => it.0 == turns[side])
    (new_name, anyone) = ("No. {count}", rng.below(players.size))
    match (step, own) {
      (:answer, some(at)) => {
        players[at].1.push(shown_answer(tab, 1))
        tab.press("1")
      }
      (:answer, none) => tab.press("1")
      (:add, _) => {
        add_player(tab, new_name)
        players.push((new_name, []))
        turns[side] = new_name
      }
      (:switch, _) => {
        turns[side] = players[anyone].0
        switch_to(tab, turns[side])
      }
      (:rename, some(at)) => {
        rename(tab, new_name)
        turns = turns.map(name => if name == players[at].0 { new_name } else { name })
        players[at].0 = new_name
      }
      (:start_over, some(at)) if not players[at].1.is_empty() => {
        start_over(tab)
        tab.click("Judge")
        players[at].1.clear()
      }
      (:remove, _) if players.size > 1 => {
        ask_to_remove(tab, players.remove(anyone).0)
        say_yes(tab)
        if own == anyone { turns[side] = players[0].0 }
      }
      (:reload, _) => tab.reload()
      else => continue
    }

    wait(1s)
    for (name, answers) in players { expect answers_of(tab, name) == answers }
    expect tab.stored_keys(:local).count(key => key.starts_with("player/")) == players.size
    for i, it in [aki, bo] {
      if players.first_where(player => player.0 == turns[i]) is some((name, answers)) {
        expect turn_in(it) == name and it.is_visible("Question {answers.size + 1} of 30")
      } else {
        expect it.has_text(role(:alert), "was removed in another tab")
      }
    }
  }
}

test "with 24 people nobody can be added, but a kept friend can be replaced, or removed for room" {
  set_time_limit(120s)
  tab = open_with([])
  for number in 2..=23 {
    tab.store(:local, "player/{number}/x", "\{\"name\":\"No. {number}\"}")
  }

  keep(tab, cy())
  full = "This browser already holds 24 people. Remove someone to make room."
  add_player(tab, "Ed")
  expect tab.texts(role(:alert)) == [full]
  keep(tab, di())
  expect tab.texts(role(:alert)) == [full]
  keep_as(tab, "Cy")
  say_yes(tab)
  expect tab.texts(css(".range")) == List.filled(2, "Between 7.5 and 11.0")

  ask_to_remove(tab, "Cy")
  say_yes(tab)
  expect not all_saved(tab).any(((_, text)) => text.contains("Cy") or text.contains("marks"))
  keep_as(tab, "Di")
  open_bare_address(tab)
  expect lined_up(tab) == ["Di"]
}
