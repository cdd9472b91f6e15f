test "a name is the same however it's spaced, accented or encoded" {
  spelling = each(
    "MARIA LOPEZ",
    " María  López ",
    "MaríaLópez",
    "Mari\u{301}a\u{a0}Lo\u{301}pez",
    "Ｍａｒíａ López",
    "María López\u{200b}",
    "María\u{200b}López",
    "\u{feff}Ma\u{ad}ría Ló\u{2060}pez",
  )
  expect key(spelling) == key("María López")
}

test "namesakes can be told apart" {
  other = each("Mario López", "María López 2", "María López (hija)", "María L.", "López María")
  expect key(other) != key("María López")
  expect key("王伟") != key("王芳")
}

test "no character that can't be seen makes another name, whether it's typed or in a file" {
  for code in 0..=0xe0fff {
    char = Char.of(u32(code)) else continue
    if unicode.is_default_ignorable(char) or char.is_space() or char.is_unsafe_to_print() {
      name = "{char}Ma{char}ría {char} López{char}"
      expect key(name) == "marialopez" and key(tidy(name)) == "marialopez"
      expect tidy("{char} {char}") == ""
    }
  }
}

test "tidying a name doesn't make it another" (name: Text) { expect key(tidy(name)) == key(name) }

// Unicode has no property for the blank in Braille, which it counts as a symbol.
test "no blank, and no formatting character that takes no room, makes another name" {
  for code in 0..=0xe0fff {
    char = Char.of(u32(code)) else continue
    takes_no_room = unicode.category(char).label == "Cf" and unicode.char_width(char) == 0
    if takes_no_room or char == '\u{2800}' {
      expect key("Ma{char}ría{char}") == "maria" and tidy("{char}") == ""
    }
  }
}
