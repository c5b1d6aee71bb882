// A ruler travels in a link, as its marks and its margins. The answers stay at home.
import url
import ./differences
import ./fit { Fit }
import ./names
import ./pacing { Pacing }
import ./ruler { Ruler, are_marks, full_length }
import ./stages { last_stage }

// What the key of a parameter is made of, including one that an app has added to a link.
const key_bytes = ascii_set_where(c => c is 'a'..='z' | 'A'..='Z' | '0'..='9' | '_' | '-' | '.')

pub fn query_for(pacing: Pacing) -> Href {
  (marks, margins) = (write_levels(pacing.ruler.marks), write_levels(pacing.margins))
  "?name={pacing.name}&marks={marks}&margins={margins}"
}

pub fn link_to(pacing: Pacing, page_address: Str) -> Text {
  "{page_address.cut('#').0.cut('?').0}{query_for(pacing)}"
}

// Gives none for a link that's damaged, since a mended one would be nobody's ruler.
pub fn read_link(link: Str) -> Pacing? {
  query = try link.trim().cut('#').0.cut('?').1
  name = names.from_link(url.find_param(query, "name") else "")
  read_pacing(name, try url.find_param(query, "marks"), try url.find_param(query, "margins"))
}

// Reads the last link in a message. The words before it may have a "?" or a "#" of their own, so
// this works back from its marks, to the nearest "?" that begins a parameter.
pub fn read_pasted(text: Str) -> Pacing? {
  marks_at = try text.find_last_bytes("marks=")
  for at in reverse 0..marks_at {
    if text[at] == '?' and begins_with_parameter(text[at + 1..]) { return read_link(text[at..]) }
  }

  none
}

fn begins_with_parameter(text: [u8]) -> Bool {
  key_size = text.skip(0, key_bytes)
  key_size > 0 and text.get(key_size) == '='
}

pub fn read_pacing(name: Str, marks_text: Str, margins_text: Str) -> Pacing? {
  // A ruler is accepted exactly when it's whole, and it's never mended.
  claim (result is not none)
    == (read_levels(marks_text) is some(levels)
      and are_marks(levels)
      and read_levels(margins_text) is not none)
  claim if result is some(it) {
    read_levels(marks_text) == it.ruler.marks and read_levels(margins_text) == it.margins
  }

  marks = try read_levels(marks_text)
  margins = try read_levels(margins_text)
  ruler = Ruler(marks)
  if ruler.marks != marks { return none }
  Pacing { name, tint: :friend, ruler, margins }
}

// What a friend reads from the two lists in this player's link.
fn as_received(fit: Fit) -> Pacing? {
  claim result is some(it)
    and it.ruler == fit.ruler
    and it.halfway_range() == Pacing.yours(fit).halfway_range()
    and differences.is_sent_as(Pacing.yours(fit), it)

  read_pacing("", write_levels(fit.ruler.marks), write_levels(fit.margins))
}

// Two friends who swap links are told the same thing, even if a margin was too wide to send.
pub proof fn friends_agree(one: Fit, other: Fit) {
  claim as_received(one) is some(from_one)
    and as_received(other) is some(from_other)
    and Pacing.yours(one)
      .halfway_against(from_other)
      .agrees_with(Pacing.yours(other).halfway_against(from_one))
}

// They find the same differing stages too, and name the same one.
pub proof fn friends_find_the_same_differences(one: Fit, other: Fit) {
  claim as_received(one) is some(from_one)
    and as_received(other) is some(from_other)
    and differences.between(Pacing.yours(one), from_other)
      .agrees_with(differences.between(Pacing.yours(other), from_one))

  if as_received(one) is some(from_one) and as_received(other) is some(from_other) {
    differences.sides_agree(Pacing.yours(one), from_one, Pacing.yours(other), from_other)
  }
}

pub fn write_levels(levels: [Int]) -> Text {
  require levels.size > 0 and levels.all(level => level >= 0)
  claim lists(result, levels.map(level => min(level, full_length)))

  words = levels.map(level => "{min(level, full_length)}")
  proof words_split_again(words)
  words.join("-")
}

fn read_levels(text: Str) -> List<Int>? {
  claim if result is some(levels) { levels.size == last_stage + 1 and lists(text, levels) }
  claim every levels: List<Int> {
    if levels.size == last_stage + 1 and lists(text, levels) { result == levels }
  }

  var levels = List<Int>()
  for word in text.split('-') {
    level = try word.to_int()
    if level > full_length { return none }
    levels.push(level)
  }

  if levels.size == last_stage + 1 { levels } else { none }
}

// Whether the text is these numbers, with a dash between each and the next.
spec fn lists(text: [u8], levels: [Int]) -> Bool {
  words = text.parts('-')
  words.size == levels.size and every i in 0..levels.size {
    parsed_int(words[i]) == levels[i] and levels[i] <= full_length
  }
}

proof fn words_split_again(words: [Text]) {
  require words.size > 0 and every word in words { not word.has('-') }
  claim words.join("-").parts('-') == words.map(word => word.bytes)

  if words.size > 1 { words_split_again(words[..words.size - 1]) }
}
