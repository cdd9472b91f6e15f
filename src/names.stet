// Names and titles, as people type them.
import unicode

// Leaves one space between words, and drops whatever could disturb a terminal or a printed page.
pub fn tidy(typed: Str) -> Text {
  words = unicode.split_where(typed, char => char.is_space() or char.is_unsafe_to_print())
  words.filter(word => not word.is_empty()).join(" ")
}

expect tidy(" María\t de  la\x1bLuz\n") == "María de la Luz"

// Names are compared without case or accents, which are often left out in a hurry.
pub fn key(name: Str) -> Text {
  var plain = ""
  for char in unicode.nfd(unicode.lower(name)).chars {
    if char is not '\u{300}'..='\u{36f}' { plain.push_char(char) }
  }

  plain
}

expect key("Ángel MUÑOZ Güemes") == "angel munoz guemes"
