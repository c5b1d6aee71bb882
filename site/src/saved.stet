// What's saved of one player's answers, and how it's read back.
import json { Json }
import ./answers { Answer }

// `damaged` holds any saved text that couldn't be read in full, so that saving doesn't destroy it.
pub type Saved { pub readonly answers: List<Answer> = [], pub readonly damaged: List<Text> = [] }
  claim every method {
    (old @answers).is_prefix_of(@answers) and @damaged == old @damaged
  }

pub Saved is Json { is_saved = true }

pub fn Saved.new() -> Saved {
  claim result.answers.is_empty() and result.damaged.is_empty()

  Saved {}
}

pub fn Saved.add(edit self, answer: Answer) {
  claim @answers == old @answers + [answer]

  @answers.push(answer)
}

pub fn read_or_new(text: Str?) -> Saved {
  if text is some(it) { read(it) } else { Saved() }
}

fn read(text: Str) -> Saved {
  // Whatever was written reads back the same.
  claim every written: Saved {
    if json.spells(text, written) { result == written }
  }

  // Any other text is either understood or kept whole.
  claim json.means_strictly(json.unmarked(text), result) or result.damaged == [text]

  json.decode_strict<Saved>(text) catch _ {
    Saved { answers: wholes_within<Answer>(text), damaged: [text] }
  }
}

// Tries each matching pair of braces, so that damage elsewhere can't hide a record that's whole.
pub fn wholes_within<T: Json + Owned>(text: Str) -> List<T> {
  var wholes = List<T>(), openings = List<Int>()
  for at, byte in text.bytes {
    if byte == '{' { openings.push(at) }
    if byte == '}' and openings.pop() is some(start) {
      if json.try_decode<T>(text[start..at + 1]) is some(whole) { wholes.push(whole) }
    }
  }

  wholes
}
