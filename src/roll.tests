import unicode

const apostrophes = [
  '\u{27}', '\u{60}', '\u{b4}', '\u{2bc}', '\u{2018}', '\u{2019}', '\u{a78b}', '\u{a78c}',
]

fn roll_of(listed: [Text]) -> Roll {
  var people = Roll()
  for row, name in listed { people[PersonId(row)] = Person { name, is_member: true } }
  people
}

// Whichever of the two is on the roll, the other finds it, and can't be listed as well.
fn expect_one_member(spelling: Text, other: Text) {
  for (listed, typed) in [(spelling, other), (other, spelling)] {
    expect search(roll_of([listed]), typed) == [PersonId(0)]
    expect named(roll_of([listed]), typed) == PersonId(0)
    expect listed_twice(roll_of([listed, typed])) == PersonId(1)
  }
}

test "no apostrophe, anywhere in a name, makes another member" (start: Text, end: Text) {
  for mark in apostrophes {
    expect_one_member("{start}{mark}{end}", "{start}{end}")
    for other in apostrophes {
      expect_one_member("{start}{mark}{end}", "{start}{other}{end}")
    }
  }
}

// Among these are the fullwidth apostrophe, and "ŉ" as one character.
test "no character that Unicode spells with an apostrophe makes another member" {
  for code in 0..=0x1ffff {
    char = Char.of(u32(code)) else continue
    spelled = unicode.nfkd("{char}")
    if spelled.chars.any(part => apostrophes.has(part)) {
      letters = unicode.split_where(spelled, part => apostrophes.has(part)).join("")
      expect_one_member("K{char}an", "K{letters}an")
    }
  }
}

test "letters that only look alike stay different" {
  expect listed_twice(roll_of(["K'an", "K'\u{430}n"])) is none
  expect search(roll_of(["K'an"]), "K'\u{430}n").is_empty()
}
