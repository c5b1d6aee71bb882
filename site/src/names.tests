import json
import test_tabs { css, open_tab, role }
import ./answers { Answer }
import ./browsing {
  add_player, all_saved, answers_of, compared, keep_as, line_up_stages, open_link, open_with,
  open_with_two_rulers, pick, rename, store_answers, switch_to, turn_in,
}
import ./cards { Card }
import ./helpers { card_text, cy, names_in, over, roster_of }
import ./pacing { Pacing }
import ./roster { Refusal, Roster, first_id }
import ./sharing { link_to, read_link }

test "a name is trimmed, has 1 to 30 characters, and differs from the others by more than case" {
  roster = roster_of(["Émile", "Bo"])
  expect roster.name_for(none, "\u{3000}Aki ") == "Aki"
  expect roster.name_for(none, " {"狸".repeat(30)} ") == "狸".repeat(30)
  expect roster.name_for(none, each("", "   ")) fails Refusal.bad_name(:blank)
  expect roster.name_for(none, "x".repeat(31)) fails Refusal.bad_name(:too_long)
  expect roster.name_for(none, " bo ") fails Refusal.taken("Bo", :player)
  expect roster.name_for("player/2/x", "e\u{301}MILE") fails Refusal.taken("Émile", :player)
  expect roster.name_for("player/2/x", "BO") == "BO"
}

// Each piece of a name, and what a reader sees of it, ignoring case.
table Piece          | text: Str   | seen: Str {
  letter             | "B"         | "b"
  lookalike          | "\u{412}"   | "\u{432}"
  space              | " "         | " "
  tab                | "\t"        | " "
  no_break_space     | "\u{a0}"    | " "
  thin_space         | "\u{2009}"  | " "
  wide_space         | "\u{3000}"  | " "
  braille_space      | "\u{2800}"  | " "
  control            | "\u{1}"     | ""
  soft_hyphen        | "\u{ad}"    | ""
  zero_width_space   | "\u{200b}"  | ""
  joiner             | "\u{200d}"  | ""
  direction_mark     | "\u{200e}"  | ""
  hangul_filler      | "\u{3164}"  | ""
  variation_selector | "\u{fe0f}"  | ""
  byte_order_mark    | "\u{feff}"  | ""
  annotation_mark    | "\u{fff9}"  | ""
  tag                | "\u{e0067}" | ""
}

type Pieces = List<Piece> where it.size <= 12

fn written(pieces: [Piece]) -> Text { unicode.trim(pieces.map(it => it.text).join("")) }

fn seen(pieces: [Piece]) -> Text { pieces.map(it => it.seen).join("").words().list().join(" ") }

test "a name is taken just when it looks like someone's" (one: Pieces, other: Pieces) {
  (first, second) = ([Piece.letter][..] + one + [:letter], [Piece.letter][..] + other + [:letter])
  roster = roster_of([written(first)])
  expect roster.name_for(none, seen(first)) fails Refusal.taken(written(first), :player)
  if seen(first) == seen(second) {
    expect roster.name_for(none, written(second)) fails Refusal.taken(written(first), :player)
  } else {
    expect roster.name_for(none, written(second)) == written(second)
  }
}

test "a name that's typed or sent is blank just when nothing of it shows" (pieces: Pieces) {
  name = written(pieces)
  sender = read_link(link_to(Pacing.original().named(name), "/"))?.name
  if seen(pieces).is_empty() {
    expect roster_of([]).name_for(none, name) fails Refusal.bad_name(:blank)
    expect sender == "Your friend"
  } else {
    expect roster_of([]).name_for(none, name) == name and sender == name
  }
}

test "someone whose name is lost or taken gets one that's nobody else's" {
  roster = Roster.of([
    (first_id, none),
    ("player/2/x", card_text("player 1")),
    ("player/3/x", card_text("PLAYER 1")),
    ("friend/4/x", "?"),
  ])
  expect names_in(roster) == ["Player 2", "player 1", "Player 3", "Friend 4"]
  expect roster.people.map(person => person.is_damaged()) == [false, false, false, true]
  expect names_in(Roster.of([(first_id, none)])) == [first_name]
}

test "whatever names were saved, only those that can't be told apart give way" (
  saved: List<Pieces>,
) {
  names = names_in(
    Roster.of(List.filled_by(saved.size, i => ("friend/{i + 1}/x", card_text(written(saved[i])))))
  )
  for i, pieces in saved {
    is_clear = not seen(pieces).is_empty() and not saved[..i].any(it => seen(it) == seen(pieces))
    expect names[i] == if is_clear { written(pieces) } else { "Friend {i + 1}" }
  }
}

test "a name that's refused says why, and adds nobody" with test_tabs {
  (typed, reason) = each(
    (" bo ", "There's already a player called Bo."),
    ("   ", "A name needs at least one character, besides spaces."),
    ("x".repeat(31), "A name can have at most 30 characters."),
  )

  tab = open_tab("/")
  add_player(tab, "Bo")
  keys = tab.stored_keys(:local)
  add_player(tab, typed)
  expect tab.texts(role(:alert)) == [reason] and tab.stored_keys(:local) == keys
}

test "a name that differs only in spaces or invisible characters is refused" with test_tabs {
  taken = "There's already a player called Bo Li."
  (typed, reason) = each(
    ("Bo  Li", taken),
    ("Bo\u{a0}Li", taken),
    ("Bo Li\u{200b}", taken),
    ("\u{200b}", "A name needs at least one character, besides spaces."),
  )

  tab = open_tab("/")
  rename(tab, "Bo Li")
  add_player(tab, typed)
  expect tab.texts(role(:alert)) == [reason] and tab.stored_keys(:local) == ["player/1"]
}

test "a name that's accepted is saved with its own spaces and joiners" with test_tabs {
  typed = each("BoLi", "👩\u{200d}🍳", "Cy  \u{a0}Wu")
  tab = open_tab("/")
  rename(tab, "Bo Li")
  add_player(tab, typed)
  expect tab.count(role(:alert)) == 0 and answers_of(tab, typed).is_empty()
}

test "a player who was saved with a blank name or a lookalike keeps their answers, as Player 2"
    with test_tabs {
  tab = open_with([over((0, 10), (10, 20))])
  rename(tab, "Bo Li")
  theirs: List<Answer> = [over((10, 20), (0, 10)), over((9, 20), (0, 6))]
  tab.store(:local, "player/2/x", json.encode(Card { name: each("Bo  Li", "\u{200b}") }))
  store_answers(tab, theirs, id: "player/2/x")
  saved = all_saved(tab)
  tab.reload()
  expect turn_in(tab) == "Bo Li" and tab.is_visible("Question 2 of 30")
  switch_to(tab, "Player 2")
  expect tab.is_visible("Question 3 of 30") and tab.count(css(".alert")) == 0
  expect all_saved(tab) == saved
}

test "a lookalike gets their own name back, as it was saved, once the earlier person is renamed"
    with test_tabs {
  tab = open_tab("/")
  pick(tab, 1)
  rename(tab, "Bo Li")
  card = json.encode(Card { name: "Bo  Li" })
  tab.store(:local, "player/2/x", card)
  switch_to(tab, "Player 2")
  pick(tab, 2)
  switch_to(tab, "Bo Li")
  rename(tab, "Aki")
  tab.click("Friend")

  // A browser draws the two spaces as one.
  expect line_up_stages(tab) == ["Aki: Stage 7.2", "Bo Li: Stage 12.8"]
  expect tab.stored(:local, "player/2/x") == card
}

test "a friend can't have a player's name or a turn, and a player can't have a friend's name"
    with test_tabs {
  tab = open_with_two_rulers()
  before = all_saved(tab)
  open_link(tab, cy())
  keep_as(tab, " aki")
  expect tab.texts(role(:alert)) == ["There's already a player called Aki."]
  expect all_saved(tab) == before
  keep_as(tab, "Cy")
  expect compared(tab) == ["You: stage 12.8", "Cy: stage 10.0"]
  tab.click(css("#turn"))
  expect tab.texts(css(".option")) == ["Aki", "Bo"]
  tab.press("escape")
  add_player(tab, "CY")
  expect tab.texts(role(:alert)) == ["There's already a kept friend called Cy."]
}
