// The community's rules for one kind of matter.
import ./notice { Call, Period }
import ./threshold { Threshold }

// The quorum is a share of the whole roll.
pub data CallRules { notice: Period, quorum: Threshold }

// What a majority is a share of.
pub table Base | title: Str {
  attendance   | "the eligible attendance"
  votes_cast   | "the votes for and against"
  roll         | "the whole roll"
}

pub data Subject {
  name: Text,
  first_call: CallRules,
  second_call: CallRules,
  majority: Threshold,
  base: Base,
  allows_proxies: Bool,
}

pub fn Subject.rules_for(self, call: Call) -> CallRules {
  match call {
    :first => @first_call
    :second => @second_call
  }
}

const more_than_half = Threshold { comparison: :more_than, numerator: 1, denominator: 2 }
const half_plus_one = Threshold { comparison: :plus_one, numerator: 1, denominator: 2 }
const two_thirds = Threshold { comparison: :at_least, numerator: 2, denominator: 3 }
const three_quarters = Threshold { comparison: :at_least, numerator: 3, denominator: 4 }

// A new record starts with these two examples, for the community to change or replace.
pub const ordinary_business = Subject {
  name: "Ordinary business",
  first_call: CallRules { notice: Period { min_days: 8, max_days: 15 }, quorum: half_plus_one },
  second_call: CallRules {
    notice: Period { min_days: 8, max_days: 30 },
    quorum: threshold.any_number,
  },
  majority: more_than_half,
  base: :attendance,
  allows_proxies: true,
}

pub const land_rights = Subject {
  name: "Land rights",
  first_call: CallRules { notice: Period { min_days: 30 }, quorum: three_quarters },
  second_call: CallRules { notice: Period { min_days: 8, max_days: 30 }, quorum: half_plus_one },
  majority: two_thirds,
  base: :attendance,
  allows_proxies: false,
}
