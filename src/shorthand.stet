// Thresholds and periods can be typed in any case, with or without spaces.

// A space between two digits is kept, so that "1/2 1" can't pass for 1/21.
pub fn compact(typed: Str) -> Text {
  var joined = "", follows_digit = false
  for word in typed.lower_ascii().words() {
    if follows_digit and word[0].is_digit() { joined.push(' ') }
    joined.add(word)
    follows_digit = word[word.size - 1].is_digit()
  }

  joined
}

expect compact(" At least 2 / 3 1") == "atleast2/3 1"
