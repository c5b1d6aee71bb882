import ./helpers { roster_of }

test "the first player is there until there's another, and for as long as they have answers" {
  expect ids_among([]) == [first_id]
  expect ids_among(["friend/2/x", "answers.replaced", "player", "other"])
    == [first_id, "friend/2/x"]
  expect ids_among(["player/2/x"]) == ["player/2/x"]
  expect ids_among(["answers", "player/1", "player/2/x"]) == [first_id, "player/2/x"]
}

test "people are in the order that they came, and a player is found by their answers alone" {
  expect ids_among([answers_key("player/3/z"), "friend/11/a", "player/10/b", "player/9/c"])
    == ["player/3/z", "player/9/c", "player/10/b", "friend/11/a"]
  expect roster_of(["Aki", "Bo"]).next_id(:friend, "y") == "friend/3/y"
}

test "a 25th person is refused, but one of the 24 can have a new name" {
  names = List.filled_by(24, i => "Name {i}")
  expect roster_of(names[..23].map(it => it[..])).name_for(none, "Aki") == "Aki"
  full = roster_of(names.map(it => it[..]))
  expect full.name_for(none, "Aki") fails Refusal.full
  expect full.name_for("player/24/x", "Aki") == "Aki"
}
