// Who is in this browser, where each of them is saved, and who may join.
//
// No saved text is about more than one person. So damage can't mix two people up, erasing someone
// leaves no copy among the others, and an answer is saved without reading anyone else's.
import unicode
import ./cards { Card }
import ./names { is_blank_name, is_same_name }
import ./pacing { Pacing }
import ./roles { Role }

pub const most_people = 24

// A person's id is the key of their card, as in "player/2/TOKEN". The number gives the order in
// which they came, and the token keeps a newcomer from being taken for someone who was removed.
pub const first_id = "player/1"

// The first player's answers are where they were before there were players.
pub fn answers_key(id: Str) -> Text {
  if id == first_id { "answers" } else { "answers/{id}" }
}

// Earlier versions left copies of the first player's answers under two more keys.
pub fn old_copies(id: Str) -> List<Text> {
  if id == first_id { ["answers.replaced", "answers.unread"] } else { [] }
}

// A person's card is the last of their keys.
pub fn keys_of(id: Str) -> List<Text> { old_copies(id) + [answers_key(id), id] }

// No two people share a key, so what's saved or erased for one is never another's.
pub proof fn keys_are_apart(one: Str, other: Str) {
  require role_of(one) is not none and role_of(other) is not none and one != other
  claim every key in keys_of(one) { not keys_of(other).has(key) }
}

// A player is found by their answers too, so that losing a card doesn't lose those.
pub fn ids_among(keys: [Text]) -> List<Text> {
  var ids = Set<Text>()
  for key in keys {
    id = if key == "answers" { first_id } else { key.strip_prefix("answers/") else key }
    if role_of(id) is not none { ids.add(id) }
  }

  if not ids.any(id => role_of(id) == :player) { ids.add(first_id) }
  ids.keys().sorted_by(id => number_of(id))
}

pub fn player_ids_among(keys: [Text]) -> List<Text> {
  ids_among(keys).filter(id => role_of(id) == :player)
}

fn role_of(id: Str) -> Role? {
  if id.starts_with("player/") {
    :player
  } else if id.starts_with("friend/") {
    :friend
  } else {
    none
  }
}

fn number_of(id: Str) -> u32 { u32.of(id.cut('/').1?.cut('/').0.to_int() else 0) else 0 }

pub data Person { key id: Text, role: Role, card: Card }

pub fn Person.name(self) -> Str { @card.name }

pub fn Person.kept_pacing(self) -> Pacing? { @card.ruler?.pacing(@card.name) }

pub fn Person.is_damaged(self) -> Bool {
  not @card.damaged.is_empty() or (@role == :friend and @kept_pacing() is none)
}

pub type Refusal =
  | bad_name(names.Flaw)
  | taken(by: Text, role: Role)
  | full
  | last_player
  | gone
  | unsaved

// The people are in the order that they came.
pub type Roster { pub readonly people: List<Person> }
  claim every person in @people { not is_blank_name(person.name()) }
  claim every later in 0..@people.size {
    every earlier in 0..later {
      not is_same_name(@people[earlier].name(), @people[later].name())
    }
  }

// Takes each id with the text of its card. Someone whose name is blank, or an earlier person's,
// goes by a stand-in.
pub fn Roster.of(texts: [(Text, Text?)]) -> Roster {
  found = texts.map(((id, text)) => Person {
    id,
    role: role_of(id) else panic("an id begins with a role"),
    card: text.map(it => cards.read(it)) else Card { name: "" },
  })

  var people = List<Person>()
  for person in found {
    var named = copy person, number = Int(number_of(person.id))
    while is_blank_name(named.name()) or has_name(people, named.name()) {
      stand_in = names.stand_in(person.role, number)
      if not has_name(found, stand_in) { named.card.name = stand_in }
      number += 1
    }

    people.push(named)
  }

  Roster { people }
}

fn has_name(people: [Person], name: Str) -> Bool {
  people.any(person => is_same_name(person.name(), name))
}

pub fn Roster.find(self, id: Str) -> Person? { @people.first_where(person => person.id == id) }

pub fn Roster.players(self) -> List<Person> { @people.filter(person => person.role == :player) }

pub fn Roster.friend_named(self, typed: Str) -> Person? {
  @people.first_where(person => person.role == :friend and is_same_name(person.name(), typed))
}

pub fn Roster.next_id(self, role: Role, token: Str) -> Text {
  latest = @people.map(person => Int(number_of(person.id))).max() else 0
  "{role.name}/{latest + 1}/{token}"
}

// The name that someone gets for what was typed. `id` is theirs, or none if they're new here.
pub fn Roster.name_for(self, id: Str?, typed: Str) -> Text fails Refusal {
  spec trimmed = unicode.trim(typed)
  claim succeeds
    == (1 <= trimmed.char_count() <= 30
      and not is_blank_name(trimmed)
      and (id is not none or @people.size < 24)
      and every other in @people { other.id == id or not is_same_name(other.name(), trimmed) })
  claim if succeeds { result == trimmed }

  name = names.from_typed(typed) catch flaw { fail Refusal.bad_name(flaw) }
  if @people.first_where(it => it.id != id and is_same_name(it.name(), name)) is some(other) {
    fail Refusal.taken(other.name(), other.role)
  }

  if id is none and @people.size >= most_people { fail Refusal.full }
  name
}

pub fn Roster.can_remove(self, id: Str) -> Bool {
  claim result == any other in @people { other.role == :player and other.id != id }

  @players().any(other => other.id != id)
}
