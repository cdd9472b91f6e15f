// Names and titles, as people type them.
import unicode

const braille_blank = '\u{2800}'

// Leaves one space between words, and drops whatever could disturb a terminal or a printed page.
// A word that can't be seen at all is dropped too.
pub fn tidy(typed: Str) -> Text {
  words = unicode.split_where(typed, char => char.is_space() or char.is_unsafe_to_print())
  words.filter(word => not word.chars.all(is_invisible)).join(" ")
}

expect tidy(" María\t de  la\x1bLuz\n") == "María de la Luz"

// Pasted text often has such characters, like the zero-width space. They're kept inside a word,
// since some scripts are spelled with them.
fn is_invisible(char: Char) -> Bool {
  if Int(char) <= 0x7f { return false }
  unicode.is_default_ignorable(char) or unicode.category(char) is :format or char == braille_blank
}

// What a keyboard or a word processor may put in a name such as K'an.
fn is_apostrophe(char: Char) -> Bool {
  char is '\'' | '`' | '\u{b4}' | '\u{2bc}' | '\u{2018}' | '\u{2019}' | '\u{a78b}' | '\u{a78c}'
}

// Leaves out case, accents and apostrophes, as people do in a hurry, and what can't be seen.
pub fn fold(name: Str) -> Text {
  // Apostrophes go both before and after NFKD, which makes a space of "´" and finds one in "ŉ".
  letters = unicode.split_where(name, is_apostrophe).join("")
  var plain = ""
  for char in unicode.fold_full(unicode.nfkd(letters)).chars {
    if char is '\u{300}'..='\u{36f}' or is_apostrophe(char) or is_invisible(char) { continue }
    plain.push_char(char)
  }

  plain
}

expect fold("Ángel MUÑOZ Güemes") == "angel munoz guemes"

// Two names are the same if they have the same key, which leaves out their spacing too.
pub fn key(name: Str) -> Text {
  var joined = ""
  for char in fold(name).chars {
    if not char.is_space() and not char.is_unsafe_to_print() { joined.push_char(char) }
  }

  joined
}
