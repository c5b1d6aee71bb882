// A ruler travels in a link, as its marks and its margins. The answers stay at home.
import unicode
import url
import ./pacing { Pacing }
import ./ruler { Ruler, full_length }
import ./stages { last_stage }

pub const longest_name = 30

pub fn query_for(pacing: Pacing, name: Str) -> Href {
  "?name={name}&marks={write_levels(pacing.ruler.marks)}&margins={write_levels(pacing.margins)}"
}

pub fn link_to(pacing: Pacing, name: Str, page_address: Str) -> Text {
  "{page_address.cut('#').0.cut('?').0}{query_for(pacing, name)}"
}

// Gives none for a link that's damaged, since a mended one would be nobody's ruler.
pub fn read_link(link: Str) -> Pacing? {
  query = try link.trim().cut('#').0.cut('?').1
  marks = try read_levels(try url.find_param(query, "marks"))
  margins = try read_levels(try url.find_param(query, "margins"))
  ruler = Ruler(marks)
  if ruler.marks != marks { return none }
  Pacing { name: tidy_name(url.find_param(query, "name") else ""), tint: :friend, ruler, margins }
}

fn write_levels(levels: [Int]) -> Text {
  levels.map(level => "{min(level, full_length)}").join("-")
}

fn read_levels(text: Str) -> List<Int>? {
  var levels = List<Int>()
  for word in text.split('-') {
    level = try word.to_int()
    if level > full_length { return none }
    levels.push(level)
  }

  if levels.size == last_stage + 1 { levels } else { none }
}

fn tidy_name(name: Str) -> Text {
  var tidy = ""
  for char in unicode.trim(name).chars {
    if tidy.char_count() == longest_name { break }
    tidy.push_char(char)
  }

  if tidy.is_empty() { "Your friend" } else { tidy }
}
