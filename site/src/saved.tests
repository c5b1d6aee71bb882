import ./helpers { over, saved_text_of }

fn three_answers() -> List<Answer> {
  [over((0, 10), (10, 20)), over((12, 16), (0, 4)), over((0, 10), (10, 20))]
}

test "what the first version saved is read as it was" {
  expect read(`{"answers":[{"more":{"from":0,"to":9},"less":{"from":12,"to":20}}]}`)
    == Saved { answers: [over((0, 9), (12, 20))] }
}

test "an unreadable answer costs none of the others, wherever it is" {
  var items = three_answers().map(answer => json.encode(answer))
  items.insert(
    each(0..=3),
    each(
      `{"more":{"from":9,"to":99},"less":{"from":0,"to":2}}`,
      `{"more":{"from":0,"to":9},"less":{"from":5,"to":12}}`,
      `{"more":{"from":0,"to":9}}`,
      `{"more":{"from":0,"t`,
      `null`,
      `}}"狸`,
    ),
  )

  text = saved_text_of(items)
  expect read(text) == Saved { answers: three_answers(), damaged: [text] }
}

table Debris | text: Str {
  opening    | `{`
  closing    | `}`
  quote      | `"`
  escape     | `\`
  comma      | `,`
  stump      | `{"more":{"from":0,"to":9},"less":`
  letter     | `狸`
}

test "no debris hides a whole answer, or makes one up" (pieces: List<(List<Debris>, Answer)>) {
  var text = "?"
  for (debris, answer) in pieces {
    text.add(debris.map(it => it.text).join("") + json.encode(answer))
  }

  expect read(text) == Saved { answers: pieces.map(piece => piece.1), damaged: [text] }
}

test "a text that's cut short keeps the answers before the cut" {
  text = json.encode(Saved { answers: three_answers() })
  for size in 0..text.size {
    whole = text[..size].split_text("}}").size - 1
    expect read(text[..size])
      == Saved { answers: three_answers()[..whole], damaged: [text[..size]] }
  }
}

test "answers under a name that isn't known are still found" {
  text = json.pretty(json.encode(Saved { answers: three_answers() })).replace("answers", "ansers")
  expect read(text) == Saved { answers: three_answers(), damaged: [text] }
}

test "a second mishap doesn't count the answers in the first one's text again" {
  first = saved_text_of(three_answers().map(answer => json.encode(answer)) + ["7"])
  second = "?{json.encode(read(first))}"
  expect read(second) == Saved { answers: three_answers(), damaged: [second] }
}
