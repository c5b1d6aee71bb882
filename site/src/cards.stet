// What's saved of a person, apart from their answers, and how it's read back.
import json { Json }
import ./names
import ./pacing { Pacing }
import ./ruler { full_length }
import ./saved
import ./sharing

// A kept friend's two lists, written as they are in a link.
pub data KeptRuler { marks: Text, margins: Text }
pub KeptRuler is Json

// `damaged` holds any saved text that couldn't be read in full, so that saving doesn't destroy it.
pub data Card { name: Text, ruler: KeptRuler? = none, damaged: List<Text> = [] }
pub Card is Json { is_saved = true }

pub fn KeptRuler.of(pacing: Pacing) -> KeptRuler {
  require pacing.margins.all(margin => 0 <= margin <= full_length)
  claim result.pacing("") is some(it) and it.ruler == pacing.ruler and it.margins == pacing.margins

  KeptRuler {
    marks: sharing.write_levels(pacing.ruler.marks),
    margins: sharing.write_levels(pacing.margins),
  }
}

pub fn KeptRuler.pacing(self, name: Str) -> Pacing? { sharing.read_pacing(name, @marks, @margins) }

// A name that can't be rescued is left empty.
pub fn read(text: Str) -> Card {
  // A text is either understood or kept whole.
  claim json.means_strictly(json.unmarked(text), result) or result.damaged == [text]

  card = json.decode_strict<Card>(text) catch _ { return rescued_from(text) }
  if names.could_have_been_saved(card.name) { card } else { rescued_from(text) }
}

fn rescued_from(text: Str) -> Card {
  ruler = saved.wholes_within<KeptRuler>(text).first()
  Card { name: name_within(text) else "", ruler, damaged: [text] }
}

// A name may have quotation marks in it, so each one is tried as its end.
fn name_within(text: Str) -> Text? {
  rest = try text.cut_text(`"name":`).1
  for at, byte in rest.bytes {
    if byte == '"' and json.try_decode<Text>(rest[..at + 1]) is some(name) {
      return if names.could_have_been_saved(name) { name } else { none }
    }
  }

  none
}
