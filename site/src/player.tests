import random
import test_tabs { BrowserTab, open_tab, role }
import ./browsing {
  add_player, answers_of, ask_to_remove, open_in_chromium, pick, saved_in, say_yes, switch_to,
  turn_in,
}
import ./helpers { cy, even_di }
import ./sharing { link_to }

with test_tabs

// Player 1 has answered once, and that page is asleep behind the link's.
fn answer_and_open_link() -> BrowserTab {
  tab = open_in_chromium()
  pick(tab, 1)
  tab.visit(link_to(even_di(), "/"))
  tab
}

fn is_turn_of(tab: BrowserTab, name: Str, question: Int) -> Bool {
  turn_in(tab) == name and tab.is_visible("Question {question} of 30")
}

test "Back, Forward and a reload all show the player who was last given the turn" {
  set_time_limit(120s)
  tab = answer_and_open_link()
  add_player(tab, "Bo")
  tab.back()
  expect is_turn_of(tab, "Bo", 1)
  tab.press("u")
  pick(tab, 1)
  tab.reload()
  expect is_turn_of(tab, "Bo", 2)
  tab.forward()
  expect is_turn_of(tab, "Bo", 2) and answers_of(tab, "Player 1").size == 1
}

test "Back finds the offer ended just if the turn has changed, even if it then changed back" {
  set_time_limit(120s)
  tab = answer_and_open_link()
  has_changed = each(false, true)
  if has_changed { add_player(tab, "Bo") }
  switch_to(tab, "Player 1")
  tab.back()
  expect is_turn_of(tab, "Player 1", 2) and tab.is_disabled("Take back") == has_changed
  tab.press("u")
  expect saved_in(tab).answers.size == if has_changed { 1 } else { 0 }
}

test "Back doesn't pass on the turn of a player who was removed, or say that another has gone" {
  set_time_limit(120s)
  tab = answer_and_open_link()
  add_player(tab, "Bo")
  other = open_tab("/")
  ask_to_remove(other, "Bo")
  say_yes(other)
  tab.back()
  tab.press("1")
  expect tab.is_visible("This tab's player was removed in another tab")
  expect saved_in(tab).answers.size == 1
}

test "a change of turn that can't be saved is warned of, and Back to its page doesn't undo it" {
  set_time_limit(120s)
  tab = open_in_chromium()
  add_player(tab, "Bo")
  tab.set_storage_full(true)
  switch_to(tab, "Player 1")
  tab.visit(link_to(even_di(), "/"))
  tab.back()
  expect turn_in(tab) == "Player 1" and tab.has_text(role(:alert), "turn couldn't be saved")
  tab.set_storage_full(false)
  switch_to(tab, "Bo")
  expect tab.count(role(:alert)) == 0
}

type Step = answer | switch | open_link | back | forward | reload

test "wherever a tab goes in its history, the turn and each answer are the last chosen player's" {
  set_time_limit(120s)
  var rng = random.new(each(1..=3))
  var steps = (Step.all + List.filled(1, Step.back)).flat_map(step => List.filled(4, step))
  rng.shuffle(edit steps)

  // The model is the tab's place in its history, its turn, and how many answers each player has.
  names: List<Text> = ["Player 1", "Bo"]
  var place = 1, last_place = 1, turn = 1, given = [1, 0], has_answered_this_turn = false
  tab = answer_and_open_link()
  add_player(tab, "Bo")
  for count, step in steps {
    match step {
      :answer => {
        pick(tab, 1)
        given[turn] += 1
        has_answered_this_turn = true
      }
      :switch => {
        (turn, has_answered_this_turn) = (1 - turn, false)
        switch_to(tab, names[turn])
      }
      :open_link => {
        tab.visit(link_to(cy().named("No. {count}"), "/"))
        (place, last_place) = (place + 1, place + 1)
      }
      :back if place > 0 => {
        tab.back()
        place -= 1
      }
      :forward if place < last_place => {
        tab.forward()
        place += 1
      }
      else => tab.reload()
    }

    expect is_turn_of(tab, names[turn], given[turn] + 1)
    expect names.map(name => answers_of(tab, name).size) == given
    if not has_answered_this_turn { expect tab.is_disabled("Take back") }
  }
}
