// Judges one tally, given how many were entitled to vote.
import ./notice { Call, Notice }
import ./subject { Base, Subject }

pub data Tally { in_favor: Size, against: Size, abstaining: Size }

pub const empty_tally = Tally { in_favor: 0, against: 0, abstaining: 0 }

pub fn Tally.total(self) -> Int { @in_favor + @against + @abstaining }

// How many members are on the roll, and how many of them could vote.
pub data Turnout { members: Size, eligible: Size }

pub table Verdict | is_certified: Bool | title: Str {
  approved        | true               | "Approved"
  rejected        | true               | "Rejected"
  improper_notice | false              | "Improper notice"
  no_quorum       | false              | "No quorum"
  out_of_reach    | false              | "Majority out of reach"
  tally_too_large | false              | "Tally too large"
  no_votes        | false              | "No votes"
}

// The eligible attendance that a vote on this subject needs. Even "any number" takes one member.
pub fn quorum_needed(subject: Subject, call: Call, members: Size) -> Int {
  max(subject.rules_for(call).quorum.needed(members), 1)
}

// Returns why no vote on this subject could be certified, whatever its tally.
pub fn obstacle(subject: Subject, call: Call, notice: Notice, turnout: Turnout) -> Verdict? {
  if not subject.rules_for(call).notice.allows(notice.days_given()) { return :improper_notice }
  if turnout.eligible < quorum_needed(subject, call, turnout.members) { return :no_quorum }
  if turnout.eligible < needed_if_unanimous(subject, turnout) { return :out_of_reach }
  none
}

// The votes that approval would take if everyone entitled voted for the motion.
pub fn needed_if_unanimous(subject: Subject, turnout: Turnout) -> Int {
  unanimous = Tally { in_favor: turnout.eligible, against: 0, abstaining: 0 }
  subject.majority.needed(base_size(subject.base, turnout, unanimous))
}

// The number that the majority is a share of.
pub fn base_size(base: Base, turnout: Turnout, tally: Tally) -> Int {
  match base {
    :attendance => turnout.eligible
    :votes_cast => tally.in_favor + tally.against
    :roll => turnout.members
  }
}

pub fn judge(
  subject: Subject,
  call: Call,
  notice: Notice,
  turnout: Turnout,
  tally: Tally,
) -> Verdict {
  // A tally larger than the eligible attendance is never certified.
  claim if result.is_certified {
    tally.in_favor + tally.against + tally.abstaining <= turnout.eligible
  }

  // No rule, however lax, approves a motion that as many opposed as supported.
  claim if result is :approved { tally.in_favor > tally.against }

  // No rule turns the support of everyone who could vote into a rejection.
  claim if result is :rejected { tally.in_favor < turnout.eligible }

  claim follows_the_rules(result, subject, call, notice, turnout, tally)

  if obstacle(subject, call, notice, turnout) is some(verdict) { return verdict }
  if tally.total() > turnout.eligible { return :tally_too_large }
  if tally.total() == 0 { return :no_votes }

  needed = subject.majority.needed(base_size(subject.base, turnout, tally))
  if tally.in_favor >= needed and tally.in_favor > tally.against { :approved } else { :rejected }
}

pub spec fn follows_the_rules(
  verdict: Verdict,
  subject: Subject,
  call: Call,
  notice: Notice,
  turnout: Turnout,
  tally: Tally,
) -> Bool {
  if is_certifiable(subject, call, notice, turnout.members, turnout.eligible, tally) {
    if has_majority(subject, turnout, tally) { verdict is :approved } else { verdict is :rejected }
  } else {
    names_first_fault(verdict, subject, call, notice, turnout, tally)
  }
}

pub spec fn is_certifiable(
  subject: Subject,
  call: Call,
  notice: Notice,
  members: Int,
  eligible: Int,
  tally: Tally,
) -> Bool {
  has_due_notice(subject, call, notice)
    and has_quorum(subject, call, members, eligible)
    and can_reach_majority(subject, members, eligible)
    and 1 <= tally.in_favor + tally.against + tally.abstaining <= eligible
}

spec fn names_first_fault(
  verdict: Verdict,
  subject: Subject,
  call: Call,
  notice: Notice,
  turnout: Turnout,
  tally: Tally,
) -> Bool {
  if not has_due_notice(subject, call, notice) { return verdict is :improper_notice }
  if not has_quorum(subject, call, turnout.members, turnout.eligible) {
    return verdict is :no_quorum
  }

  if not can_reach_majority(subject, turnout.members, turnout.eligible) {
    return verdict is :out_of_reach
  }

  if tally.in_favor + tally.against + tally.abstaining == 0 { return verdict is :no_votes }
  verdict is :tally_too_large
}

pub spec fn has_due_notice(subject: Subject, call: Call, notice: Notice) -> Bool {
  rules = if call is :first { subject.first_call } else { subject.second_call }
  rules.notice.allows(notice.meets_on.day_number() - notice.posted_on.day_number())
}

pub spec fn has_quorum(subject: Subject, call: Call, members: Int, eligible: Int) -> Bool {
  rules = if call is :first { subject.first_call } else { subject.second_call }
  eligible >= 1 and rules.quorum.is_met(eligible, members)
}

pub spec fn can_reach_majority(subject: Subject, members: Int, eligible: Int) -> Bool {
  subject.majority.is_met(eligible, if subject.base is :roll { members } else { eligible })
}

spec fn has_majority(subject: Subject, turnout: Turnout, tally: Tally) -> Bool {
  tally.in_favor > tally.against and match subject.base {
    :attendance => subject.majority.is_met(tally.in_favor, turnout.eligible)
    :votes_cast => subject.majority.is_met(tally.in_favor, tally.in_favor + tally.against)
    :roll => subject.majority.is_met(tally.in_favor, turnout.members)
  }
}
