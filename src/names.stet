// Names and titles, as people type them.
import unicode

// Leaves one space between words, and drops whatever could disturb a terminal or a printed page.
pub fn tidy(typed: Str) -> Text {
  words = unicode.split_where(typed, char => char.is_space() or char.is_unsafe_to_print())
  words.filter(word => not word.is_empty()).join(" ")
}

expect tidy(" María\t de  la\x1bLuz\n") == "María de la Luz"

// Drops case and accents, which nobody has time to type at the door.
pub fn search_key(name: Str) -> Text {
  var key = ""
  for char in unicode.nfd(unicode.lower(name)).chars {
    if char is not '\u{300}'..='\u{36f}' { key.push_char(char) }
  }

  key
}

expect search_key("Ángel MUÑOZ Güemes") == "angel munoz guemes"
