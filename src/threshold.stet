// A share of some number of people that has to be reached, such as "at least 2/3".
import ./shorthand

pub type Comparison =
  | at_least
  | more_than
  // "Half plus one", read literally. Of 101 that's 51.5, so it takes 52, where more than half
  // is 51.
  | plus_one

pub data Threshold { comparison: Comparison, numerator: Size, denominator: Size }
  where denominator >= 1 and numerator <= denominator

// The comparison of `count / total` with the fraction, multiplied out so that nothing is rounded.
pub spec fn Threshold.is_met(self, count: Int, total: Int) -> Bool {
  match @comparison {
    :at_least => count * @denominator >= total * @numerator
    :more_than => count * @denominator > total * @numerator
    :plus_one => (count - 1) * @denominator >= total * @numerator
  }
}

// The fewest people out of `total` who meet the threshold.
pub fn Threshold.needed(self, total: Int) -> Int {
  require total >= 0

  claim every count: Int { (count >= result) == @is_met(count, total) }

  share = i128(total) * @numerator
  rounded_down = Int(share / @denominator)
  rounded_up = if share % @denominator == 0 { rounded_down } else { rounded_down + 1 }
  match @comparison {
    :at_least => rounded_up
    :more_than => rounded_down + 1
    :plus_one => rounded_up + 1
  }
}

pub Threshold is Shown {
  fn text(self) -> Text {
    fraction = "{@numerator}/{@denominator}"
    match @comparison {
      :at_least => if @numerator == 0 { "any number" } else { "at least {fraction}" }
      :more_than => "more than {fraction}"
      :plus_one => "{fraction} plus one"
    }
  }
}

pub const any_number = Threshold { comparison: :at_least, numerator: 0, denominator: 1 }

pub Threshold is FromText {
  // Reads what `text` writes, and the short forms "any", "2/3", ">=2/3", ">1/2" and "1/2+1".
  // Returns none for a threshold that even everyone together couldn't meet.
  fn read(typed: Str) -> Threshold? {
    compact = shorthand.compact(typed)
    if compact is "any" | "anynumber" { return any_number }

    (comparison, fraction) = split_comparison(compact)
    (above, below) = fraction.cut('/')
    numerator = try Size.of(try above.parse_digits(10))
    denominator = try Size.of(try (try below).parse_digits(10))
    if denominator == 0 or numerator > denominator { return none }
    if numerator == denominator and comparison is not :at_least { return none }
    Threshold { comparison, numerator, denominator }
  }
}

fn split_comparison(compact: Str) -> (Comparison, Str) {
  if (compact.strip_prefix("atleast") else compact.strip_prefix(">=")) is some(fraction) {
    return (:at_least, fraction)
  }

  if (compact.strip_prefix("morethan") else compact.strip_prefix(">")) is some(fraction) {
    return (:more_than, fraction)
  }

  if (compact.strip_suffix("plusone") else compact.strip_suffix("+1")) is some(fraction) {
    return (:plus_one, fraction)
  }

  (:at_least, compact)
}
