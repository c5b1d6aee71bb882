import json
import random
import test_tabs { css, open_tab }
import ./answers { Answer }
import ./browsing {
  answer_with, ask_to_start_over, open_with, pick, rename, saved_in, shown_answer, start_over,
  store_answers, tick_in, warns_of_unsaved,
}
import ./helpers { over, saved_text_of }
import ./pacing { Pacing }
import ./saved { Saved }
import ./sharing { link_to, read_link }

with test_tabs

// There's no stage 99, so this answer can't be read.
const past_the_end = `{"more":{"from":9,"to":99},"less":{"from":0,"to":2}}`

test "an unreadable answer is pointed out, and the next click keeps it and the others" {
  whole: List<Answer> = [over((0, 10), (10, 20)), over((5, 10), (0, 4))]
  text = saved_text_of([json.encode(whole[0]), "\n{past_the_end}", "\n{json.encode(whole[1])}"])
  tab = open_tab("/")
  tab.store(:local, "answers", text)
  tab.reload()
  expect tab.is_visible("Question 3 of 30") and tab.has_text(css(".alert"), "couldn't be read")
  pick(tab, 1)
  tab.reload()
  expect tab.is_visible("Question 4 of 30") and tab.has_text(css(".alert"), "couldn't be read")
  expect saved_in(tab).answers[..2] == whole
  expect saved_in(tab).damaged == [text]

  start_over(tab)
  expect tab.count(css(".alert")) == 0 and saved_in(tab) == Saved()
}

test "saved answers that make no sense give a fresh start, and the page says why" {
  tab = open_tab("/")
  tab.store(:local, "answers", saved_text_of([past_the_end]))
  tab.reload()
  expect tab.is_visible("Question 1 of 30") and tab.has_text(css(".alert"), "couldn't be read")
}

// One answer for the first half puts stages 7 and 8 at 490 and 553, so halfway is 7 + 10/63.
test "a friend opens a copied link, answers, and sees both halfways" {
  sender = open_with([over((0, 10), (10, 20))])
  sender.click("Friend")
  rename(sender, "Aki & Bo")
  sender.click("Copy link")
  link = sender.value("Your link")
  expect link.starts_with("http") and sender.copied() == link

  tab = open_tab("/?{link.cut('?').1 else ""}", browser: "friend")
  expect tab.has_text(css(".alert"), "Aki & Bo sent you a ruler.")
  answer_with(tab, (10, 20))
  tab.click("Friend")
  expect tab.texts(css("figcaption strong")) == ["You: stage 12.8", "Aki & Bo: stage 7.2"]
  expect tick_in(tab, ".portrait-friend svg") == 7159
  expect tick_in(tab, ".strip-friend .middle svg") == 7159
  expect tab.is_visible("Your halfways can't be told apart yet")
}

test "two friends who swap links are told the same thing, and shown the same ranges" {
  aki = open_with(List.filled(10, over((0, 4), (8, 20))))
  bo = open_with(List.filled(10, over((16, 20), (0, 12))), browser: "other")
  for (tab, name) in [(aki, "Aki"), (bo, "Bo")] {
    tab.click("Friend")
    rename(tab, name)
  }

  for (tab, friend) in [(aki, bo), (bo, aki)] {
    tab.type("Their link", friend.value("Your link"))
    tab.click("Compare")
  }

  expect aki.is_visible("You see the kettle coming first")
  expect bo.is_visible("Aki sees the kettle coming first")
  ranges = aki.texts(css("figcaption .caption"))
  expect ranges.size == 2 and ranges[0] != ranges[1]
  expect bo.texts(css("figcaption .caption")) == ranges.reversed()

  // They're shown the same differing stages, and the same one is named.
  expect aki.count(css(".differs")) > 0
  for target in [css("#differing"), css(".clearest h4")] {
    expect aki.texts(target).size == 1 and aki.texts(target) == bo.texts(target)
  }

  // The range is the one that's shown under Halfway.
  aki.click("Halfway")
  bounds = aki.texts(css(".bound figcaption"))
  expect ranges[0]
    == "{bounds[0].replace("As early as", "Between")} {bounds[1].replace("As late as", "and")}"
}

test "a pasted link replaces the friend, but a bad one doesn't" {
  tab = open_with(List.filled(2, over((0, 10), (10, 20))))
  tab.click("Friend")
  tab.click("Compare with the tinker")
  expect tab.is_visible("You see the kettle coming first")
  tab.type("Their link", "hello")
  tab.click("Compare")
  expect tab.is_visible("That isn't a whole link to a ruler.")
  expect tab.is_visible("The tinker: stage 13.5")

  tab.type("Their link", tab.value("Your link"))
  tab.click("Compare")
  expect not tab.is_visible("That isn't a whole link to a ruler.")
  tab.reload()
  tab.click("Friend")
  expect tab.texts(css("figcaption strong")) == ["You: stage 6.7", "Your friend: stage 6.7"]
}

test "a friend's ruler is still there after a look at the tinker's" {
  tab = open_with([over((0, 10), (10, 20))])
  tab.visit(link_to(Pacing.original().named("Aki"), "/"))
  tab.click("Friend")
  tab.click("Compare with the tinker")
  tab.back()
  expect tab.is_visible("Aki: stage 10.0")
}

test "a player's new name is still in their link after another answer" {
  tab = open_with([over((0, 10), (10, 20))])
  tab.click("Friend")
  rename(tab, "Aki")
  tab.click("Judge")
  pick(tab, 1)
  tab.click("Friend")
  expect tab.value("Your link").contains("?name=Aki&")
}

type Detour = open_tinker | paste_link | visit_screen

test "nothing that's been typed or opened under Friend is lost by going elsewhere" {
  set_time_limit(120s)
  tab = open_with([over((0, 10), (10, 20))])
  tab.visit(link_to(Pacing.original().named("Aki"), "/"))
  tab.click("Friend")
  rename(tab, "Bo")
  match each(Detour.all) {
    :open_tinker => {
      tab.type("Their link", "half a link")
      tab.click("Compare with the tinker")
      expect tab.is_visible("The tinker: stage 13.5")
      tab.back()
    }
    :paste_link => {
      tab.type("Their link", tab.value("Your link"))
      tab.click("Compare")
      expect tab.is_visible("Bo: stage 7.2")
      tab.type("Their link", "half a link")
      tab.back()
    }
    :visit_screen => {
      tab.type("Their link", "half a link")
      tab.click(each("Judge", "Halfway", "Answers"))
      tab.click("Friend")
    }
  }

  expect tab.is_visible("Aki: stage 10.0")
  expect tab.value("Your link").contains("?name=Bo&") and tab.value("Their link") == "half a link"
}

test "a damaged link says so, and the questions still work" {
  tab = open_tab("/?name=Aki&marks=0-50")
  expect tab.has_text(css(".alert"), "damaged")
  pick(tab, 1)
  expect tab.is_visible("Question 2 of 30")
}

test "a link that was cut off in its name says that it's damaged" {
  expect open_tab("/?name=Aki%20an").texts(css(".alert"))
    == ["The ruler in this link is damaged. Ask your friend to send it again."]
}

test "wherever a link is cut off, the page says that it's damaged" {
  set_time_limit(120s)
  link = link_to(Pacing.tinker().named("Aki & Bo"), "/")
  tab = open_tab("/")
  expect tab.count(css(".alert")) == 0
  for size in "/?name=".size..link.size by 5 {
    tab.visit(link[..size])
    expect tab.count(css(".alert")) == 1 and tab.has_text(css(".alert"), "damaged")
  }
}

// An earlier version wrote this text and this link, and showed the link's sender these figures.
test "saved answers are judged afresh, but a link that was sent reads as it did" {
  tab = open_tab("/")
  tab.store(
    :local,
    "answers",
    `{"answers":[{"more":{"from":0,"to":10},"less":{"from":10,"to":20}},`
      + `{"more":{"from":10,"to":20},"less":{"from":0,"to":10}},`
      + `{"more":{"from":0,"to":9},"less":{"from":9,"to":20}}],"damaged":[]}`,
  )
  link = "/?name=Aki"
    + "&marks=0-117-217-302-407-496-550-592-627-657-687-713-738-762-789-818-849-882-919-959-1000"
    + "&margins=0-52-48-45-50-46-43-42-43-43-43-44-44-44-45-48-52-54-49-33-0"
  tab.visit(link)
  tab.click("Friend")
  expect tab.texts(css(".portrait-friend strong")) == ["Aki: stage 5.1"]
  expect tab.texts(css(".portrait-friend .caption")) == ["Between 4.4 and 6.1"]
  expect read_link(link)?.uncertainty() == 54
  tab.click("Answers")
  expect tab.texts(css(".verdict")) == ["Fits", "Contradicts answer 1", "Fits"]
}

test "starting over asks first" {
  tab = open_with([over((0, 10), (10, 20))])
  ask_to_start_over(tab)
  tab.press("escape")
  expect tab.count(css(".verdict")) == 1
  start_over(tab)
  tab.click("Start judging")
  expect tab.is_visible("Question 1 of 30")
}

test "a player whose saved text held no whole answer can start over" {
  tab = open_tab("/")
  tab.store(:local, "answers", `{"answers":[{"more":{"fr`)
  start_over(tab)
  expect tab.count(css(".alert")) == 0 and tab.is_visible("Start judging")
}

// Earlier versions made such a copy when they saved over a text that they wouldn't have written.
test "starting over erases the copy that was kept of an earlier save" {
  tab = open_tab("/")
  tab.store(
    :local,
    "answers.replaced",
    `{ "answers": [{"more":{"from":0,"to":9},"less":{"from":12,"to":20}}] }`,
  )
  pick(tab, 1)
  expect tab.stored_keys(:local) == ["answers", "answers.replaced"]
  start_over(tab)
  expect tab.stored_keys(:local) == ["answers"]
}

test "whatever is saved, the player can erase every trace of it" {
  set_time_limit(120s)
  whole = `{"more":{"from":0,"to":9},"less":{"from":12,"to":20}}`
  text = each(
    saved_text_of([whole]),
    "\{ \"answers\": [{whole}] }",
    saved_text_of([whole, "7"]),
    `{"answers":[],"damaged":["7"]}`,
    "7",
  )

  tab = open_tab("/")
  tab.store(:local, "answers", text)

  // The first version left a text that it couldn't read under this key.
  if each(false, true) { tab.store(:local, "answers.unread", "[{whole}") } else { pick(tab, 1) }
  start_over(tab)
  expect tab.stored_keys(:local) == ["answers"] and saved_in(tab) == Saved()
}

test "answers from two tabs are all kept" {
  (one, other) = (open_tab("/"), open_tab("/"))
  one.click("Pair 1 differs more")
  pick(other, 2)
  expect one.is_visible("Question 3 of 30") and other.is_visible("Question 3 of 30")
}

test "a tab that slept through another's answer adds to it, and saves the pair that it showed" {
  tab = open_with([over((0, 10), (10, 20))])
  missed: List<Answer> = [over((0, 10), (10, 20)), over((9, 12), (0, 2))]
  store_answers(tab, missed, is_heard: false)
  shown = shown_answer(tab, 1)
  pick(tab, 1)
  expect saved_in(tab).answers == missed + [shown]
}

type Step = choose_first | choose_second | reload | visit_friend | keep_answers | erase_answers

test "whatever two tabs do, what's saved is each answer since the last erasure" {
  set_time_limit(120s)
  var rng = random.new(each(1..=4))
  var steps = Step.all.flat_map(step => [(false, step), (true, step)])
  rng.shuffle(edit steps)

  var model: List<Answer> = [over((0, 10), (10, 20))]
  (one, other) = (open_with(model), open_tab("/"))
  for (is_other, step) in steps {
    tab = if is_other { other } else { one }
    match step {
      :choose_first | :choose_second => {
        number = if step == :choose_first { 1 } else { 2 }
        model.push(shown_answer(tab, number))
        pick(tab, number)
      }
      :reload => tab.reload()
      _ if model.is_empty() => continue
      :visit_friend => {
        tab.click("Friend")
        tab.click("Compare with the tinker")
        tab.press("1")
      }
      :keep_answers | :erase_answers => {
        ask_to_start_over(tab)
        tab.click(if step == :erase_answers { "Erase" } else { "Cancel" })
        if step == :erase_answers { model.clear() }
      }
    }

    tab.click("Judge")
    expect saved_in(tab).answers == model
    expect [one, other].all(it => it.is_visible("Question {model.size + 1} of 30"))
  }
}

test "a full browser says that it couldn't save, and catches up once there's room" {
  tab = open_with([over((0, 10), (10, 20))])
  tab.set_storage_full(true)
  pick(tab, 1)
  expect warns_of_unsaved(tab)
  expect saved_in(tab).answers == [over((0, 10), (10, 20))]
  tab.set_storage_full(false)
  pick(tab, 1)
  expect saved_in(tab).answers.size == 3
}

test "a tab that has stopped saving goes on saying so" {
  (tab, other) = (open_with([over((0, 10), (10, 20))]), open_tab("/"))
  tab.set_storage_full(true)
  pick(tab, 1)
  expect warns_of_unsaved(tab) and tab.count(css(".alert button")) == 0

  // There's room again, but this tab won't write over what the other one has saved.
  tab.set_storage_full(false)
  pick(other, 2)
  pick(tab, 1)
  expect tab.is_visible("Question 4 of 30") and saved_in(tab).answers.size == 2
  expect warns_of_unsaved(tab)
}

test "whatever goes wrong, a tab warns of unsaved answers just when it has some" {
  set_time_limit(120s)
  var rng = random.new(each(1..=6))
  tabs = [open_with([over((0, 10), (10, 20))]), open_tab("/")]

  // The model has each tab's answers, for as long as they aren't the saved ones. With the fifth
  // seed, a tab that has fallen behind happens to give the very answers that the other has saved.
  var unsaved: List<List<Answer>?> = [none, none]
  for _ in 0..10 {
    number = rng.below(2)
    tab = tabs[number]
    tab.set_storage_full(rng.below(2) == 0)
    answers = (unsaved[number] else saved_in(tab).answers) + [shown_answer(tab, 1)]
    pick(tab, 1)
    unsaved[number] = if saved_in(tab).answers == answers { none } else { answers }
    for i, it in tabs { expect warns_of_unsaved(it) == (unsaved[i] is not none) }
  }
}

test "random use never breaks the page" {
  set_time_limit(120s)
  tab = open_with([over((0, 10), (10, 20))])
  tab.set_frame_rate(4)
  tab.run_random_steps(60)
  expect tab.count(css("h1")) == 1
}
