// The notice that called the assembly, and how long before the meeting it has to be posted.
import time { Date }
import ./shorthand

// A motion that falls short of its attendance is called again, usually under easier rules.
pub table Call | title: Str {
  first        | "first call"
  second       | "second call"
}

pub data Notice {
  community: Text,
  place: Text,
  // The date of the meeting that fell short. Without it, no motion can be on second call.
  first_called_for: Date?,
  posted_on: Date,
  meets_on: Date,
}

// A new record has this until the secretary fills in the form, which requires a community.
pub fn Notice.placeholder(today: Date) -> Notice {
  Notice { community: "", place: "", first_called_for: none, posted_on: today, meets_on: today }
}

pub fn Notice.is_placeholder(self) -> Bool { @community.is_empty() }

pub fn Notice.days_given(self) -> Int { @meets_on.day_number() - @posted_on.day_number() }

pub table DateProblem        | message: Str {
  posted_after_meeting       | "The notice can't be posted after the meeting."
  posted_before_first_call   | "A second call can't be posted before the day of the first meeting."
  posted_before_this_meeting | "The next notice can't be posted before the day of this meeting."
}

pub fn Notice.date_problem(self) -> DateProblem? {
  if @days_given() < 0 { return :posted_after_meeting }
  if @first_called_for is some(first_meeting) and @posted_on.is_before(first_meeting) {
    return :posted_before_first_call
  }

  none
}

// The days of notice that a subject needs. Both ends are included.
pub data Period { min_days: Size, max_days: Size? = none }

pub fn Period.allows(self, days: Int) -> Bool {
  claim result == (days >= @min_days and not (@max_days is some(most) and days > most))

  @min_days <= days <= (@max_days else days)
}

// The days that all of these periods allow, if there are any.
pub fn common_period(periods: [Period]) -> Period? {
  claim every days: Size {
    (result is some(common) and common.allows(days)) == periods.all(period => period.allows(days))
  }

  min_days = periods.map(period => period.min_days).max() else 0
  max_days = periods.filter_map(period => period.max_days).min()
  if max_days is some(most) and most < min_days { return none }
  Period { min_days, max_days }
}

pub Period is Shown {
  fn text(self) -> Text {
    if @max_days is some(most) { "{@min_days} to {most}" } else { "at least {@min_days}" }
  }
}

pub Period is FromText {
  // Reads what `text` writes, and the short forms "30" and "8-15".
  fn read(typed: Str) -> Period? {
    compact = shorthand.compact(typed).replace("to", "-")
    (first, second) = compact.trim_prefix("atleast").cut('-')
    min_days = try Size.of(try first.parse_digits(10))
    most = second else return Period { min_days }
    max_days = try Size.of(try most.parse_digits(10))
    if max_days < min_days { return none }
    Period { min_days, max_days }
  }
}
