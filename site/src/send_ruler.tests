import test_tabs { css, open_tab }
import ./browsing { answer_with, open_with, pick, rename, tick_in }
import ./helpers { over }

with test_tabs

// One answer for the first half puts stages 7 and 8 at 490 and 553, so halfway is 7 + 10/63.
test "a friend opens a copied link, answers, and sees both halfways" {
  sender = open_with([over((0, 10), (10, 20))])
  sender.click("Friend")
  rename(sender, "Aki & Bo")
  sender.click("Copy link")
  link = sender.value("Your link")
  expect link.starts_with("http") and sender.copied() == link

  tab = open_tab("/?{link.cut('?').1 else ""}", browser: "friend")
  expect tab.has_text(css(".alert"), "Aki & Bo sent you a ruler.")
  answer_with(tab, (10, 20))
  tab.click("Friend")
  expect tab.texts(css("figcaption strong")) == ["You: stage 12.8", "Aki & Bo: stage 7.2"]
  expect tick_in(tab, ".portrait-friend svg") == 7159
  expect tick_in(tab, ".strip-friend .middle svg") == 7159
  expect tab.is_visible("Your halfways can't be told apart yet")
}

test "a link carries its player's name, and none for Player 1" {
  tab = open_with([over((0, 10), (10, 20))])
  tab.click("Friend")
  expect tab.value("Your link").contains("?name=&")
  rename(tab, "Aki")
  expect tab.value("Your link").contains("?name=Aki&")
}

test "a player's new name is still in their link after another answer" {
  tab = open_with([over((0, 10), (10, 20))])
  tab.click("Friend")
  rename(tab, "Aki")
  tab.click("Judge")
  pick(tab, 1)
  tab.click("Friend")
  expect tab.value("Your link").contains("?name=Aki&")
}
