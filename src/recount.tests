// A slow, plain count of a vote, for tests to compare with. It shares only the record's types with
// the program, and has to stay that way.
import ./notice { Call }
import ./record { Entry, MotionId, Record }
import ./roll { PersonId }
import ./subject { CallRules }
import ./threshold { Threshold }
import ./verdict { Tally }

pub fn is_there(log: [Entry], person: PersonId) -> Bool {
  log.count(entry => entry.event == :movement(:arrival(person)))
    > log.count(entry => entry.event == :movement(:departure(person)))
}

pub fn proxy_holder(log: [Entry], member: PersonId) -> PersonId? {
  var holder: PersonId? = none
  for entry in log {
    if entry.event is :movement(:proxy(proxy)) and proxy.member == member { holder = proxy.holder }
    if entry.event == :movement(:revocation(member)) { holder = none }
  }

  holder
}

pub fn was_admitted(log: [Entry], person: PersonId) -> Bool {
  log.any(entry => entry.event == :movement(:admission(person)))
}

pub fn is_on_roll(record: Record, log: [Entry], person: PersonId) -> Bool {
  record.people[person].is_member or was_admitted(log, person)
}

pub fn members(record: Record, log: [Entry]) -> Size {
  record.people.count((id, _) => is_on_roll(record, log, id))
}

pub fn days_ahead(record: Record) -> Int {
  record.notice.meets_on.day_number() - record.notice.posted_on.day_number()
}

pub fn call_rules(record: Record, motion: MotionId) -> CallRules {
  subject = record.subjects[record.motions[motion].subject]
  if record.motions[motion].call is :first { subject.first_call } else { subject.second_call }
}

// Counts heads until there are enough.
fn fewest(threshold: Threshold, total: Int) -> Int {
  var heads = 0
  while heads * threshold.denominator < total * threshold.numerator { heads += 1 }
  is_exact = heads * threshold.denominator == total * threshold.numerator
  match threshold.comparison {
    :at_least => heads
    :more_than => if is_exact { heads + 1 } else { heads }
    :plus_one => heads + 1
  }
}

pub fn quorum(record: Record, log: [Entry], motion: MotionId) -> Int {
  max(fewest(call_rules(record, motion).quorum, members(record, log)), 1)
}

// Those who could vote after `log`, as the minutes name them.
pub fn voters(record: Record, log: [Entry], motion: MotionId) -> List<Text> {
  allows_proxies = record.subjects[record.motions[motion].subject].allows_proxies
  var named = List<Text>()
  for id, person in record.people {
    if not is_on_roll(record, log, id) { continue }
    if is_there(log, id) {
      named.push(person.name)
    } else if allows_proxies and proxy_holder(log, id) is some(holder) and is_there(log, holder) {
      named.push("{person.name}, represented by {record.people[holder].name}")
    }
  }

  named
}

pub fn attendance(record: Record, log: [Entry], motion: MotionId) -> Text {
  named = voters(record, log, motion)
  by_proxy = named.count(name => name.contains("represented by"))
  "{named.size} of {members(record, log).with_noun("member", "members")}"
    + " ({named.size - by_proxy} in person, {by_proxy} by proxy)"
}

// The verdict and its reason, for a vote that's taken after `log`.
pub fn outcome(record: Record, log: [Entry], motion: MotionId, tally: Tally) -> Text {
  subject = record.subjects[record.motions[motion].subject]
  period = call_rules(record, motion).notice
  days = days_ahead(record)
  if days < period.min_days or (period.max_days is some(most) and days > most) {
    return "Improper notice: it was posted {days} days ahead, and this subject needs {period}."
  }

  eligible = voters(record, log, motion).size
  if eligible < quorum(record, log, motion) {
    return "No quorum: {eligible} could vote, and this subject needs {quorum(record, log, motion)}."
  }

  // If everyone entitled voted for it, they'd be all of the attendance and all of the votes cast.
  takes =
    fewest(subject.majority, if subject.base is :roll { members(record, log) } else { eligible })
  if eligible < takes {
    return "Majority out of reach: {eligible} could vote, and approval takes {takes}."
  }

  counted = tally.in_favor + tally.against + tally.abstaining
  if counted == 0 { return "No votes: an empty tally can't be certified." }
  if counted > eligible {
    return "Tally too large: {counted} were counted but only {eligible} could vote, so it can't be certified."
  }

  base = match subject.base {
    :attendance => eligible
    :votes_cast => tally.in_favor + tally.against
    :roll => members(record, log)
  }

  needed = fewest(subject.majority, base)
  stated = if needed == 0 { 1 } else { needed }
  numbers = "{tally.in_favor} voted for it, and it needed {stated} ({subject.majority} of {base})."
  if tally.in_favor < needed { return "Rejected: {numbers}" }
  if tally.in_favor > tally.against { return "Approved: {numbers}" }
  "Rejected: a motion needs more votes for than against."
}

pub fn is_decision(sentence: Str) -> Bool {
  sentence.starts_with("Approved") or sentence.starts_with("Rejected")
}

// The outcome of each attempt at this motion.
pub fn outcomes(record: Record, motion: MotionId) -> List<Text> {
  var sentences = List<Text>()
  for position, entry in record.log {
    if entry.event is :vote(put, tally) and put == motion {
      sentences.push(outcome(record, record.log[..position], motion, tally))
    }
  }

  sentences
}

pub fn is_settled(record: Record, motion: MotionId) -> Bool {
  outcomes(record, motion).any(sentence => is_decision(sentence))
}

const nobody = Tally { in_favor: 0, against: 0, abstaining: 0 }

// How many entries there had been when this motion came closest to a vote.
pub fn closest(record: Record, motion: MotionId) -> Size {
  for wanted in ["No votes", "Majority out of reach", ""] {
    var fullest: Size? = none
    for end in 0..=record.log.size {
      if not outcome(record, record.log[..end], motion, nobody).starts_with(wanted) { continue }
      if voters(record, record.log[..end], motion).size
            >= voters(record, record.log[..fullest else 0], motion).size
          or fullest is none {
        fullest = end
      }
    }

    if fullest is some(end) { return end }
  }

  panic("the last search takes any outcome")
}

// Why a motion that wasn't decided has to wait.
pub fn reason(record: Record, motion: MotionId) -> Text {
  if outcomes(record, motion).last() is some(last) { return last }

  log = record.log[..closest(record, motion)]
  stopped = outcome(record, log, motion, nobody)
  if stopped.starts_with("No votes") { return "Not put to a vote." }
  if stopped.starts_with("Improper notice") { return "Not put to a vote. {stopped}" }

  var sentence = stopped.replace(": ", ": at most ")
  for end in 0..=record.log.size {
    if voters(record, record.log[..end], motion).size > voters(record, log, motion).size {
      sentence = sentence.replace(" could", " of the {members(record, log)} then on the roll could")
      break
    }
  }

  "Not put to a vote. {sentence}"
}

pub fn next_call(record: Record, motion: MotionId) -> Call {
  was_first = record.motions[motion].call is :first
  if was_first and reason(record, motion).contains("No quorum") { :second } else { :first }
}
