import json
import ./sharing { link_to, read_link }

fn card(name: Str) -> Text? { json.encode(Card { name }) }

fn players(names: [Str]) -> Roster {
  Roster.of(List.filled_by(names.size, i => ("player/{i + 1}/x", card(names[i]))))
}

fn names_in(roster: Roster) -> List<Text> { roster.people.map(person => person.card.name) }

test "the first player is there until there's another, and for as long as they have answers" {
  expect ids_among([]) == [first_id]
  expect ids_among(["friend/2/x", "answers.replaced", "player", "other"])
    == [first_id, "friend/2/x"]
  expect ids_among(["player/2/x"]) == ["player/2/x"]
  expect ids_among(["answers", "player/1", "player/2/x"]) == [first_id, "player/2/x"]
}

test "people are in the order that they came, and a player is found by their answers alone" {
  expect ids_among([answers_key("player/3/z"), "friend/11/a", "player/10/b", "player/9/c"])
    == ["player/3/z", "player/9/c", "player/10/b", "friend/11/a"]
  expect players(["Aki", "Bo"]).next_id(:friend, "y") == "friend/3/y"
}

test "someone whose name is lost or taken gets one that's nobody else's" {
  roster = Roster.of([
    (first_id, none),
    ("player/2/x", card("player 1")),
    ("player/3/x", card("PLAYER 1")),
    ("friend/4/x", "?"),
  ])
  expect names_in(roster) == ["Player 2", "player 1", "Player 3", "Friend 4"]
  expect roster.people.map(person => person.is_damaged()) == [false, false, false, true]
  expect names_in(Roster.of([(first_id, none)])) == [names.first_name]
}

test "a name is trimmed, has 1 to 30 characters, and differs from the others by more than case" {
  roster = players(["Émile", "Bo"])
  expect roster.name_for(none, "\u{3000}Aki ") == "Aki"
  expect roster.name_for(none, " {"狸".repeat(30)} ") == "狸".repeat(30)
  expect roster.name_for(none, each("", "   ")) fails Refusal.bad_name(:blank)
  expect roster.name_for(none, "x".repeat(31)) fails Refusal.bad_name(:too_long)
  expect roster.name_for(none, " bo ") fails Refusal.taken("Bo", :player)
  expect roster.name_for("player/2/x", "e\u{301}MILE") fails Refusal.taken("Émile", :player)
  expect roster.name_for("player/2/x", "BO") == "BO"
}

// Each piece of a name, and what a reader sees of it, ignoring case.
table Piece          | text: Str   | seen: Str {
  letter             | "B"         | "b"
  lookalike          | "\u{412}"   | "\u{432}"
  space              | " "         | " "
  tab                | "\t"        | " "
  no_break_space     | "\u{a0}"    | " "
  thin_space         | "\u{2009}"  | " "
  wide_space         | "\u{3000}"  | " "
  braille_space      | "\u{2800}"  | " "
  control            | "\u{1}"     | ""
  soft_hyphen        | "\u{ad}"    | ""
  zero_width_space   | "\u{200b}"  | ""
  joiner             | "\u{200d}"  | ""
  direction_mark     | "\u{200e}"  | ""
  hangul_filler      | "\u{3164}"  | ""
  variation_selector | "\u{fe0f}"  | ""
  byte_order_mark    | "\u{feff}"  | ""
  annotation_mark    | "\u{fff9}"  | ""
  tag                | "\u{e0067}" | ""
}

type Pieces = List<Piece> where it.size <= 12

fn written(pieces: [Piece]) -> Text { unicode.trim(pieces.map(it => it.text).join("")) }

fn seen(pieces: [Piece]) -> Text { pieces.map(it => it.seen).join("").words().list().join(" ") }

test "a name is taken just when it looks like someone's" (one: Pieces, other: Pieces) {
  (first, second) = ([Piece.letter][..] + one + [:letter], [Piece.letter][..] + other + [:letter])
  roster = players([written(first)])
  expect roster.name_for(none, seen(first)) fails Refusal.taken(written(first), :player)
  if seen(first) == seen(second) {
    expect roster.name_for(none, written(second)) fails Refusal.taken(written(first), :player)
  } else {
    expect roster.name_for(none, written(second)) == written(second)
  }
}

test "a name that's typed or sent is blank just when nothing of it shows" (pieces: Pieces) {
  name = written(pieces)
  sender = read_link(link_to(Pacing.original().named(name), "/"))?.name
  if seen(pieces).is_empty() {
    expect players([]).name_for(none, name) fails Refusal.bad_name(:blank)
    expect sender == "Your friend"
  } else {
    expect players([]).name_for(none, name) == name and sender == name
  }
}

test "whatever names were saved, only those that can't be told apart give way" (
  saved: List<Pieces>,
) {
  names = names_in(
    Roster.of(List.filled_by(saved.size, i => ("friend/{i + 1}/x", card(written(saved[i])))))
  )
  for i, pieces in saved {
    is_clear = not seen(pieces).is_empty() and not saved[..i].any(it => seen(it) == seen(pieces))
    expect names[i] == if is_clear { written(pieces) } else { "Friend {i + 1}" }
  }
}

test "a 25th person is refused, but one of the 24 can have a new name" {
  names = List.filled_by(24, i => "Name {i}")
  expect players(names[..23].map(it => it[..])).name_for(none, "Aki") == "Aki"
  full = players(names.map(it => it[..]))
  expect full.name_for(none, "Aki") fails Refusal.full
  expect full.name_for("player/24/x", "Aki") == "Aki"
}
