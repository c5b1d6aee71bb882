import ./answers { Answer }

fn link_from(name: Str) -> Text { link_to(Pacing.original(), name, "/") }

test "a link gives back the ruler and the margins that went in" (answers: List<Answer>) {
  yours = Pacing.yours(Fit.of(answers))
  expect read_link(link_to(yours, "たぬき & co #1?", "/"))
    == Pacing { ..yours, name: "たぬき & co #1?", tint: :friend }
}

test "no name and no address can damage a link" (name: Text, address: Text) {
  sent = Pacing { ..Pacing.tinker(), margins: List.filled_by(21, stage => stage) }
  expect read_link(link_to(sent, name, address)) == Pacing { ..sent, name: tidy_name(name) }
}

test "a margin that's wider than the ruler is sent as the whole ruler" {
  sent = Pacing { ..Pacing.original(), margins: List.filled(21, 1002) }
  expect read_link(link_to(sent, "Aki", "/"))?.margins == List.filled(21, 1000)
}

test "a link keeps the page's folder, and drops a friend's ruler that was in the address" {
  expect link_to(Pacing.original(), "Aki", "/games/?name=Bo#top")
    .starts_with("/games/?name=Aki&marks=0-50-100-")
}

test "a blank name is filled in, and a long one is cut" {
  expect read_link(link_from(each("  ", "\u{200b}")))?.name == "Your friend"
  expect read_link(link_from("狸".repeat(99)))?.name == "狸".repeat(30)
}

test "a damaged link is refused" {
  link = link_from("Aki")
  expect read_link(" {link}\n") is not none
  for size in 0..link.size { expect read_link(link[..size]) is none }
  expect read_link(link.replace("-100-150-", "-150-100-")) is none
  expect read_link(link.replace("-100-150-", "-100-100-")) is none
  expect read_link(link.replace("-1000", "-999")) is none
  expect read_link(link.replace("margins=0-0", "margins=0-1001")) is none
}
