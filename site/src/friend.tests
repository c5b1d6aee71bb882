import test_tabs
import ./browsing { open_with, rename }
import ./helpers { over }
import ./pacing { Pacing }
import ./sharing { link_to }

with test_tabs

type Detour = open_tinker | paste_link | visit_screen

test "nothing that's been typed or opened under Friend is lost by going elsewhere" {
  set_time_limit(120s)
  tab = open_with([over((0, 10), (10, 20))])
  tab.visit(link_to(Pacing.original().named("Aki"), "/"))
  tab.click("Friend")
  rename(tab, "Bo")
  match each(Detour.all) {
    :open_tinker => {
      tab.type("Their link", "half a link")
      tab.click("Compare with the tinker")
      expect tab.is_visible("The tinker: stage 13.5")
      tab.back()
    }
    :paste_link => {
      tab.type("Their link", tab.value("Your link"))
      tab.click("Compare")
      expect tab.is_visible("Bo: stage 7.2")
      tab.type("Their link", "half a link")
      tab.back()
    }
    :visit_screen => {
      tab.type("Their link", "half a link")
      tab.click(each("Judge", "Halfway", "Answers"))
      tab.click("Friend")
    }
  }

  expect tab.is_visible("Aki: stage 10.0")
  expect tab.value("Your link").contains("?name=Bo&") and tab.value("Their link") == "half a link"
}
