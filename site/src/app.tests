import test_tabs { css, open_tab }
import ./browsing { answer_with, open_with, pick, rename, tick_in }
import ./helpers { over }
import ./pacing { Pacing }
import ./sharing { link_to }

with test_tabs

// One answer for the first half puts stages 7 and 8 at 490 and 553, so halfway is 7 + 10/63.
test "a friend opens a copied link, answers, and sees both halfways" {
  sender = open_with([over((0, 10), (10, 20))])
  sender.click("Friend")
  rename(sender, "Aki & Bo")
  sender.click("Copy link")
  link = sender.value("Your link")
  expect link.starts_with("http") and sender.copied() == link

  tab = open_tab("/?{link.cut('?').1 else ""}", browser: "friend")
  expect tab.has_text(css(".alert"), "Aki & Bo sent you a ruler.")
  answer_with(tab, (10, 20))
  tab.click("Friend")
  expect tab.texts(css("figcaption strong")) == ["You: stage 12.8", "Aki & Bo: stage 7.2"]
  expect tick_in(tab, ".portrait-friend svg") == 7159
  expect tick_in(tab, ".strip-friend .middle svg") == 7159
  expect tab.is_visible("Your halfways can't be told apart yet")
}

test "two friends who swap links are told the same thing, and shown the same ranges" {
  aki = open_with(List.filled(10, over((0, 4), (8, 20))))
  bo = open_with(List.filled(10, over((16, 20), (0, 12))), browser: "other")
  for (tab, name) in [(aki, "Aki"), (bo, "Bo")] {
    tab.click("Friend")
    rename(tab, name)
  }

  for (tab, friend) in [(aki, bo), (bo, aki)] {
    tab.type("Their link", friend.value("Your link"))
    tab.click("Compare")
  }

  expect aki.is_visible("You see the kettle coming first")
  expect bo.is_visible("Aki sees the kettle coming first")
  ranges = aki.texts(css("figcaption .caption"))
  expect ranges.size == 2 and ranges[0] != ranges[1]
  expect bo.texts(css("figcaption .caption")) == ranges.reversed()

  // They're shown the same differing stages, and the same one is named.
  expect aki.count(css(".differs")) > 0
  for target in [css("#differing"), css(".clearest h4")] {
    expect aki.texts(target).size == 1 and aki.texts(target) == bo.texts(target)
  }

  // The range is the one that's shown under Halfway.
  aki.click("Halfway")
  bounds = aki.texts(css(".bound figcaption"))
  expect ranges[0]
    == "{bounds[0].replace("As early as", "Between")} {bounds[1].replace("As late as", "and")}"
}

test "a pasted link replaces the friend, but a bad one doesn't" {
  tab = open_with(List.filled(2, over((0, 10), (10, 20))))
  tab.click("Friend")
  tab.click("Compare with the tinker")
  expect tab.is_visible("You see the kettle coming first")
  tab.type("Their link", "hello")
  tab.click("Compare")
  expect tab.is_visible("That isn't a whole link to a ruler.")
  expect tab.is_visible("The tinker: stage 13.5")

  tab.type("Their link", tab.value("Your link"))
  tab.click("Compare")
  expect not tab.is_visible("That isn't a whole link to a ruler.")
  tab.reload()
  tab.click("Friend")
  expect tab.texts(css("figcaption strong")) == ["You: stage 6.7", "Your friend: stage 6.7"]
}

test "a friend's ruler is still there after a look at the tinker's" {
  tab = open_with([over((0, 10), (10, 20))])
  tab.visit(link_to(Pacing.original().named("Aki"), "/"))
  tab.click("Friend")
  tab.click("Compare with the tinker")
  tab.back()
  expect tab.is_visible("Aki: stage 10.0")
}

test "a player's new name is still in their link after another answer" {
  tab = open_with([over((0, 10), (10, 20))])
  tab.click("Friend")
  rename(tab, "Aki")
  tab.click("Judge")
  pick(tab, 1)
  tab.click("Friend")
  expect tab.value("Your link").contains("?name=Aki&")
}

type Detour = open_tinker | paste_link | visit_screen

test "nothing that's been typed or opened under Friend is lost by going elsewhere" {
  set_time_limit(120s)
  tab = open_with([over((0, 10), (10, 20))])
  tab.visit(link_to(Pacing.original().named("Aki"), "/"))
  tab.click("Friend")
  rename(tab, "Bo")
  match each(Detour.all) {
    :open_tinker => {
      tab.type("Their link", "half a link")
      tab.click("Compare with the tinker")
      expect tab.is_visible("The tinker: stage 13.5")
      tab.back()
    }
    :paste_link => {
      tab.type("Their link", tab.value("Your link"))
      tab.click("Compare")
      expect tab.is_visible("Bo: stage 7.2")
      tab.type("Their link", "half a link")
      tab.back()
    }
    :visit_screen => {
      tab.type("Their link", "half a link")
      tab.click(each("Judge", "Halfway", "Answers"))
      tab.click("Friend")
    }
  }

  expect tab.is_visible("Aki: stage 10.0")
  expect tab.value("Your link").contains("?name=Bo&") and tab.value("Their link") == "half a link"
}

test "a damaged link says so, and the questions still work" {
  tab = open_tab("/?name=Aki&marks=0-50")
  expect tab.has_text(css(".alert"), "damaged")
  pick(tab, 1)
  expect tab.is_visible("Question 2 of 30")
}

test "a link that was cut off in its name says that it's damaged" {
  expect open_tab("/?name=Aki%20an").texts(css(".alert"))
    == ["The ruler in this link is damaged. Ask your friend to send it again."]
}

test "wherever a link is cut off, the page says that it's damaged" {
  set_time_limit(120s)
  link = link_to(Pacing.tinker().named("Aki & Bo"), "/")
  tab = open_tab("/")
  expect tab.count(css(".alert")) == 0
  for size in "/?name=".size..link.size by 5 {
    tab.visit(link[..size])
    expect tab.count(css(".alert")) == 1 and tab.has_text(css(".alert"), "damaged")
  }
}

test "random use never breaks the page" {
  set_time_limit(120s)
  tab = open_with([over((0, 10), (10, 20))])
  tab.set_frame_rate(4)
  tab.run_random_steps(60)
  expect tab.count(css("h1")) == 1
}
