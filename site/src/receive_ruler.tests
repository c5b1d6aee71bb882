import test_tabs { css, open_tab, role }
import ./browsing { line_up_stages, lined_up, open_with, paste, pick }
import ./helpers { even_di, over }
import ./sharing { link_to }

with test_tabs

test "a pasted link replaces the friend, but a bad one doesn't" {
  tab = open_with(List.filled(2, over((0, 10), (10, 20))))
  tab.click("Friend")
  tab.click("Compare with the tinker")
  expect tab.is_visible("You see the kettle coming first")
  tab.type("Their link", "hello")
  tab.click("Compare")
  expect tab.is_visible("That isn't a whole link to a ruler.")
  expect tab.is_visible("The tinker: stage 13.5")

  tab.type("Their link", tab.value("Your link"))
  tab.click("Compare")
  expect not tab.is_visible("That isn't a whole link to a ruler.")
  tab.reload()
  tab.click("Friend")
  expect tab.texts(css("figcaption strong")) == ["You: stage 6.7", "Your friend: stage 6.7"]
}

test "a friend's ruler is still there after a look at the tinker's" {
  tab = open_with([over((0, 10), (10, 20))])
  tab.visit(link_to(Pacing.original().named("Aki"), "/"))
  tab.click("Friend")
  tab.click("Compare with the tinker")
  tab.back()
  expect tab.is_visible("Aki: stage 10.0")
}

test "a link that's pasted after some words keeps its name, and is refused if it's cut short" {
  words = each("How about mine? ", "Mine: ", "#1 ruler, or is it?? ")
  link = link_to(even_di(), "https://example.com/")
  tab = open_tab("/")
  tab.click("Friend")
  paste(tab, words + link)
  expect lined_up(tab) == ["Di"] and tab.texts(css(".line-up .stage")) == ["Stage 10.0"]
  expect tab.address() == link_to(even_di(), "/")

  paste(tab, words + link[..link.size - "-0".size])
  expect tab.texts(role(:alert)) == ["That isn't a whole link to a ruler."]
}

test "of two pasted links the last is read, and one with anything after its margins is refused" {
  link = link_to(even_di(), "https://example.com/")
  tab = open_tab("/")
  tab.click("Friend")
  paste(tab, "{link_to(Pacing.tinker().named("Bo"), "https://example.com/")} {link}")
  expect line_up_stages(tab) == ["Di: Stage 10.0"] and tab.count(role(:alert)) == 0
  paste(tab, link + each(" what do you think?", "."))
  expect tab.texts(role(:alert)) == ["That isn't a whole link to a ruler."]
}

test "a damaged link says so, and the questions still work" {
  tab = open_tab("/?name=Aki&marks=0-50")
  expect tab.has_text(css(".alert"), "damaged")
  pick(tab, 1)
  expect tab.is_visible("Question 2 of 30")
}

test "a link that was cut off in its name says that it's damaged" {
  expect open_tab("/?name=Aki%20an").texts(css(".alert"))
    == ["The ruler in this link is damaged. Ask your friend to send it again."]
}

test "wherever a link is cut off, the page says that it's damaged" {
  set_time_limit(120s)
  link = link_to(Pacing.tinker().named("Aki & Bo"), "/")
  tab = open_tab("/")
  expect tab.count(css(".alert")) == 0
  for size in "/?name=".size..link.size by 5 {
    tab.visit(link[..size])
    expect tab.count(css(".alert")) == 1 and tab.has_text(css(".alert"), "damaged")
  }
}
