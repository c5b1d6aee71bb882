import ./answers { Answer }

fn link_from(name: Str) -> Text { link_to(Pacing.original().named(name), "/") }

test "a link gives back the ruler and the margins that went in" (answers: List<Answer>) {
  yours = Pacing.yours(Fit.of(answers))
  expect read_link(link_to(yours.named("たぬき & co #1?"), "/"))
    == Pacing { ..yours, name: "たぬき & co #1?", tint: :friend }
}

test "no name and no address can damage a link" (name: Text, address: Text) {
  sent = Pacing { ..Pacing.tinker(), margins: List.filled_by(21, stage => stage) }
  expect read_link(link_to(sent.named(name), address))
    == Pacing { ..sent, name: names.from_link(name) }
}

test "a margin that's wider than the ruler is sent as the whole ruler" {
  sent = Pacing { ..Pacing.original(), margins: List.filled(21, 1002) }
  expect read_link(link_to(sent.named("Aki"), "/"))?.margins == List.filled(21, 1000)
}

test "a link keeps the page's folder, and drops a friend's ruler that was in the address" {
  expect link_to(Pacing.original().named("Aki"), "/games/?name=Bo#top")
    .starts_with("/games/?name=Aki&marks=0-50-100-")
}

test "a blank name is filled in, and a long one is cut" {
  expect read_link(link_from(each("  ", "\u{200b}")))?.name == "Your friend"
  expect read_link(link_from("狸".repeat(99)))?.name == "狸".repeat(30)
}

test "a damaged link is refused" {
  link = link_from("Aki")
  expect read_link(" {link}\n") is not none
  for size in 0..link.size { expect read_link(link[..size]) is none }
  expect read_link(link.replace("-100-150-", "-150-100-")) is none
  expect read_link(link.replace("-100-150-", "-100-100-")) is none
  expect read_link(link.replace("-1000", "-999")) is none
  expect read_link(link.replace("margins=0-0", "margins=0-1001")) is none
}

// What may come before a link in a message, with or without a space between.
type Word = any_text(Text) | space | question | hash | ampersand | name | marks | other_link

fn written(words: [Word]) -> Text {
  texts: List<Text> = words.map(word => match word {
    :any_text(text) => text
    :space => " "
    :question => "?"
    :hash => "#"
    :ampersand => "&"
    :name => "name=Bo"
    :marks => "marks={write_levels(Pacing.tinker().ruler.marks)}"
    :other_link => link_to(Pacing.tinker().named("Bo"), "https://example.com/")
  })

  texts.join("")
}

test "whatever comes before a link, it gives its sender's name and ruler" (
  words: List<Word>,
  name: Text,
) {
  link = link_to(Pacing.original().named(name), each("https://example.com/", ""))
  sent = Pacing { ..Pacing.original(), name: names.from_link(name), tint: :friend }
  expect read_pasted(written(words) + link) == sent
}

test "words don't mend a link, or lend it a name" (words: List<Word>) {
  link = link_from("")
  expect read_pasted(written(words) + link.replace("name=&", ""))?.name == "Your friend"
  expect read_pasted(written(words) + link[..link.size - "-0".size]) is none
}

test "a link that an app has changed on its way still reads as it does in the address" {
  link = link_from("Di")
  changed = each(
    link.replace("?", "?utm_source=chat&"),
    link.replace("Di", "Di Who? Me?"),
    "{link.replace("name=Di&", "")}&name=Di",
    "{link}&from=/chat?id=7",
    "{link}#top?id=7",
  )

  expect read_link(changed)?.name.starts_with("Di") == true
  expect read_pasted(each("", "Is it ?name=Bo& or mine? ") + changed) == read_link(changed)
}
