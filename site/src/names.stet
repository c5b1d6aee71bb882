// When two names count as the same, and when one counts as none. Both go by what a reader sees.
import unicode

pub fn is_same_name(one: Str, other: Str) -> Bool { key_of(one) == key_of(other) }

pub fn is_blank_name(name: Str) -> Bool { name.is_empty() or key_of(name).is_empty() }

// Any run of spaces counts as one, and invisible characters count as nothing.
fn key_of(name: Str) -> Text {
  var visible = ""
  for char in name.chars {
    if is_space(char) {
      visible.push(' ')
    } else if not is_invisible(char) {
      visible.push_char(char)
    }
  }

  unicode.name_key(unicode.words(visible).join(" "))
}

// Braille's blank isn't white space to Unicode, but it's drawn as one.
fn is_space(char: Char) -> Bool { char.is_space() or char == '\u{2800}' }

// Unicode's own list leaves out control characters, and those that stand for notes and objects.
fn is_invisible(char: Char) -> Bool {
  unicode.is_default_ignorable(char)
    or char is '\u{0}'..='\u{1f}' | '\u{7f}'..='\u{9f}' | '\u{fff9}'..='\u{fffc}'
}
