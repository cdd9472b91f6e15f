import ./notice { Period }
import ./threshold { Threshold }

const pieces: List<Text> = ["", "1", "2", "15", " ", "/", "-", "to", ">", "at least"]

fn numbers_in(text: Str) -> List<Int> {
  text.bytes.split_where(byte => not byte.is_digit()).filter_map(digits => digits.to_int())
}

test "a threshold or a period that's accepted has just the numbers that were typed" {
  var texts: List<Text> = [""], accepted = 0
  for _ in 0..5 {
    texts = texts.flat_map(text => pieces.map(piece => text + piece))
  }

  for typed in texts {
    shown = (Threshold.read(typed)?.text() else Period.read(typed)?.text()) else continue
    expect numbers_in(shown) == numbers_in(typed)
    accepted += 1
  }

  expect accepted > 1000
}

test "each form of words that a saved file has reads back" (low: u32, gap: u32) {
  (least, most) = (Int(low) + 1, Int(low) + Int(gap) + 2)
  fraction = "{least}/{most}"
  for words in ["at least {fraction}", "more than {fraction}", "{fraction} plus one"] {
    expect Threshold.read(words)?.text() == words
  }

  for words in ["at least {low}", "{low} to {most}"] { expect Period.read(words)?.text() == words }
}
