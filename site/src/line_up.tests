import ./helpers { cy, di }

fn member(name: Str, source: Source, pacing: Pacing = cy()) -> Member {
  Member { id: name, source, pacing: Pacing { ..pacing, name } }
}

fn ids_in(members: [Member]) -> List<Text> { members.map(it => it.id) }

test "the earliest halfway comes first, and ties go alphabetically whatever their case or accents" {
  people = [
    member("Aki", :player(1), Pacing.tinker()),
    member("Fay", :kept),
    member("Émile", :kept),
    member("Ed", :player(0)),
    member("bo", :player(40)),
  ]
  expect ids_in(of(people, di())) == ["bo", address_id, "Émile", "Fay", "Aki"]
  expect of([member("Ed", :player(0))], none).is_empty()
}

test "the ruler in the address is left out only if it's kept with its name, marks and margins" {
  kept = [member(each("Di", "DI"), :kept, di())]
  expect of(kept, di()) == kept and find(kept, address_id, di()) == kept[0]

  other = each(
    member("Dee", :kept, di()),
    member("Di", :kept, di(margin: 51)),
    member("Di", :kept, Pacing { ..di(), ruler: cy().ruler }),
    member("Di", :player(30), di()),
  )

  members = of([other], di())
  expect members.size == 2 and find(members, address_id, di())?.source == :address
}

fn pacings_compared(first: Member, second: Member, turn: Str) -> (Pacing, Pacing) {
  (one, other) = as_compared(first, second, turn)
  expect one.has_turn == (first.id == turn) and other.has_turn == (second.id == turn)
  (one.pacing, other.pacing)
}

test "only the player whose turn it is is You, and two who are compared can be told apart" {
  (aki, link) = (member("Aki", :player(1)), Member { ..member("Aki", :address), id: address_id })
  (one, other) = pacings_compared(link, aki, "Aki")
  expect (one.name, one.tint, other.name, other.tint) == ("Aki", :friend, "You", :you)
  (left, right) = pacings_compared(aki, link, "Bo")
  expect (left.name, left.tint, right.name, right.tint)
    == ("Aki", :other_friend, "Aki (link)", :friend)
}

const awkward_names: List<Text> = [
  "You",
  "yOU",
  "Y\u{200b}ou",
  "You (player)",
  "you  (kept friend)",
  "You (link)",
  "Aki",
  "Aki (link)",
]

table Kind | source: Source | tag: Str {
  player   | :player(1)     | "(player)"
  kept     | :kept          | "(kept friend)"
  link     | :address       | "(link)"
}

test "whatever two people are called, their labels differ, and only the turn's is a plain You" {
  kinds = [each(Kind.all), each(Kind.all)]
  turn = each("first", "second", "neither")
  for first_name in awkward_names {
    for second_name in awkward_names {
      pair = [
        Member { ..member(first_name, kinds[0].source), id: "first" },
        Member { ..member(second_name, kinds[1].source), id: "second" },
      ]

      // There's one link at most, and only a link can have someone else's name.
      links = kinds.count(kind => kind == :link)
      if links == 2 or (links == 0 and is_same_name(first_name, second_name)) { continue }

      (one, other) = pacings_compared(pair[0], pair[1], turn)
      expect not is_same_name(one.name, other.name)
      for i, label in [one.name, other.name] {
        name = pair[i].pacing.name
        if pair[i].id == turn {
          expect label == "You"
        } else {
          expect label == "{name} {kinds[i].tag}"
            or (label == name and not is_same_name(name, "You"))
        }
      }
    }
  }
}
