// The rules for a name. roster.stet uses them to see that no two people share one.
//
// A name comes in three ways, which differ in who is there to put a bad one right.
// - A typed name is refused, since whoever typed it can try again.
// - A name in a link is mended, since its sender can't be asked, and the ruler is still good.
// - A saved name is left as it is, since it may be usable again once another is given up. While it
//   isn't, its owner goes by a stand-in.
import unicode
import ./roles { Role }

pub const longest_name = 30

// A fresh browser's player has no saved name, so they go by this stand-in until they're renamed.
pub const first_name = stand_in(:player, 1)

pub type Flaw = blank | too_long

pub fn from_typed(typed: Str) -> Text fails Flaw {
  name = unicode.trim(typed)
  if is_blank_name(name) { fail Flaw.blank }
  if name.char_count() > longest_name { fail Flaw.too_long }
  name
}

pub fn from_link(sent: Str) -> Text {
  var name = ""
  for char in unicode.trim(sent).chars {
    if name.char_count() == longest_name { break }
    name.push_char(char)
  }

  if is_blank_name(name) { "Your friend" } else { name }
}

// Every browser has a "Player 1", so that name would tell a friend nothing.
pub fn for_link(name: Str) -> Text {
  if name == first_name { "" } else { name }
}

// Any other saved name is damage. A blank one or a lookalike isn't, since earlier versions of the
// page accepted those.
pub fn could_have_been_saved(name: Str) -> Bool {
  unicode.trim(name) == name and 1 <= name.char_count() <= longest_name
}

pub fn stand_in(role: Role, number: Int) -> Text { "{role.label} {number}" }

// This and `is_blank_name` go by what a reader sees.
pub fn is_same_name(one: Str, other: Str) -> Bool { key_of(one) == key_of(other) }

pub fn is_blank_name(name: Str) -> Bool {
  claim if name.is_empty() { result }

  // An empty name has an empty key, but the prover can't tell that from the Unicode library.
  name.is_empty() or key_of(name).is_empty()
}

// Any run of spaces counts as one, and invisible characters count as nothing.
fn key_of(name: Str) -> Text {
  var visible = ""
  for char in name.chars {
    if is_space(char) {
      visible.push(' ')
    } else if not is_invisible(char) {
      visible.push_char(char)
    }
  }

  unicode.name_key(unicode.words(visible).join(" "))
}

// Braille's blank isn't white space to Unicode, but it's drawn as one.
fn is_space(char: Char) -> Bool { char.is_space() or char == '\u{2800}' }

// Unicode's own list leaves out control characters, and those that stand for notes and objects.
fn is_invisible(char: Char) -> Bool {
  unicode.is_default_ignorable(char)
    or char is '\u{0}'..='\u{1f}' | '\u{7f}'..='\u{9f}' | '\u{fff9}'..='\u{fffc}'
}
