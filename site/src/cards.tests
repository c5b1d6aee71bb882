import ./helpers { di }

fn card_of(name: Str) -> Card { Card { name, ruler: KeptRuler.of(di()) } }

test "a card reads back with the ruler and the margins that were kept" {
  name = each("Di", `"name": {狸}`, "狸".repeat(30))
  card = read(json.encode(card_of(name)))
  expect card == card_of(name) and card.ruler?.pacing("Di") == di()
}

test "debris around a card costs neither its name nor its ruler" {
  card = card_of(each("Di", `Di "}{" \`))
  text = each("", "}", `{"`) + json.encode(card) + each("x", "}", `"`)
  expect read(text) == Card { ..card, damaged: [text] }
}

test "a card that's cut short keeps whichever of its name and its ruler came before the cut" {
  text = json.encode(card_of("Di"))
  for size in 0..text.size {
    cut = text[..size]
    expect read(cut) == Card {
      name: if cut.contains(`"Di"`) { "Di" } else { "" },
      ruler: if cut.contains(`-0"}`) { KeptRuler.of(di()) } else { none },
      damaged: [cut],
    }
  }
}

test "a name that the page would have refused counts as damage" {
  text = json.encode(card_of(each("", " Di", "x".repeat(31))))
  expect read(text) == Card { ..card_of(""), damaged: [text] }
}

test "a ruler whose marks are out of order isn't mended" {
  text = json.encode(card_of("Di")).replace("-80-160-", "-160-80-")
  expect read(text).ruler?.pacing("Di") is none
}
