// The sentences that the screen and the minutes share.
import ./hall { Electorate, Movement, Presence, ProxyRules }
import ./names
import ./notice { Notice }
import ./proceedings { Flaw, Proceedings, Vote }
import ./record { Entry, Event, Item, MotionId, Record }
import ./roll { PersonId, Roll }
import ./subject { Subject }
import ./verdict {
  Tally, Turnout, Verdict, base_size, empty_tally, needed_if_unanimous, quorum_needed,
}
import ./waiting { Matter }

pub const not_put = "Not put to a vote."

pub fn meeting_call(notice: Notice) -> Str {
  if notice.first_called_for is none { "first call" } else { "second call" }
}

pub fn proxy_rules(rules: ProxyRules) -> Text {
  who = if rules.holder_must_be_member { "Only a member" } else { "Anyone" }
  match rules.max_per_holder {
    some(0) => "Proxies aren't accepted."
    some(most) => "{who} may hold proxies, up to {most} each."
    none => "{who} may hold proxies, with no limit."
  }
}

pub fn majority(subject: Subject) -> Text { "{subject.majority} of {subject.base.title}" }

pub fn proxy_use(rules: ProxyRules, subject: Subject) -> Str {
  can_count = subject.allows_proxies and rules.max_per_holder != 0
  if can_count { "Proxies count." } else { "Proxies don't count." }
}

pub fn motion_call(record: Record, motion: MotionId) -> Text {
  "Call: {record.motions[motion].call.title}."
}

pub fn motion_subject(record: Record, motion: MotionId) -> Text {
  subject = record.subject_of(motion)
  "Subject: {subject.name}. {proxy_use(record.proxy_rules, subject)}"
}

pub fn motion_quorum(record: Record, motion: MotionId, members: Size) -> Text {
  subject = record.subject_of(motion)
  call = record.motions[motion].call
  quorum = subject.rules_for(call).quorum
  needed = quorum_needed(subject, call, members)
  "Quorum: {quorum} of the members, which takes {needed}."
}

pub fn motion_rules(record: Record, motion: MotionId, members: Size) -> List<Text> {
  [
    motion_subject(record, motion),
    motion_quorum(record, motion, members),
    "Majority: {majority(record.subject_of(motion))}.",
  ]
}

// Names each motion whose notice is improper, if there is one, and the notice that it needs.
pub fn improperly_noticed(record: Record) -> Text? {
  named = record.improperly_noticed().map(motion => {
    "{item(record, :motion(motion))} (needs {record.period_for(motion)} days)"
  })

  if named.is_empty() { none } else { named.join("; ") }
}

pub fn attendance(voters: Electorate, members: Size) -> Text {
  in_person = voters.count((_, presence) => presence is :in_person)
  "{voters.size} of {members.with_noun("member", "members")}"
    + " ({in_person} in person, {voters.size - in_person} by proxy)"
}

pub fn voter(people: Roll, member: PersonId, presence: Presence) -> Text {
  match presence {
    :in_person => people[member].name
    :by_proxy(holder) => "{people[member].name}, represented by {people[holder].name}"
  }
}

pub fn tally(counted: Tally) -> Text {
  "{counted.in_favor} for, {counted.against} against, {counted.abstaining} abstaining"
}

pub fn item(record: Record, named: Item) -> Text {
  match named {
    :person(id) => record.people[id].name
    :subject(id) => "\"{record.subjects[id].name}\""
    :motion(id) => "\"{record.motions[id].title}\""
    :entry(position) => "the entry {entry(record, record.log[position])}"
  }
}

pub fn entry(record: Record, logged: Entry) -> Text {
  "{logged.at.label()} {event(record, logged.event)}"
}

fn event(record: Record, happened: Event) -> Text {
  match happened {
    :movement(moved) => movement(record, moved)
    :vote(motion, counted) => "Vote on \"{record.motions[motion].title}\": {tally(counted)}"
  }
}

fn movement(record: Record, moved: Movement) -> Text {
  people = record.people
  match moved {
    :arrival(person) => "{people[person].name} arrived"
    :departure(person) => "{people[person].name} left"
    :proxy(proxy) => "{people[proxy.member].name} gave a proxy to {people[proxy.holder].name}"
    :revocation(member) => "{people[member].name} revoked their proxy"
    :admission(person) => "{people[person].name} was admitted as a member"
  }
}

pub fn vote_in_brief(record: Record, vote: Vote) -> Text {
  "{vote.at.label()} {record.motions[vote.motion].title}: {vote.verdict.title}"
    + " ({vote.turnout.eligible} of {vote.turnout.members} entitled)"
}

// Gives a vote's verdict, and the numbers that led to it.
pub fn outcome(record: Record, vote: Vote) -> Text {
  explain(record, vote.motion, vote.verdict, vote.turnout, vote.tally, "{vote.turnout.eligible}")
}

pub fn why_it_waits(proceedings: Proceedings, matter: Matter) -> Text {
  record = proceedings.record
  if proceedings.last_vote(matter.motion) is some(vote) { return outcome(record, vote) }
  verdict = matter.reason else return not_put
  among = if matter.is_below_highest_attendance {
    " of the {matter.turnout.members} then on the roll"
  } else {
    ""
  }

  voters = "at most {matter.turnout.eligible}{among}"
  "{not_put} {explain(record, matter.motion, verdict, matter.turnout, empty_tally, voters)}"
}

// `voters` is how to say the number who could vote.
fn explain(
  record: Record,
  motion: MotionId,
  verdict: Verdict,
  turnout: Turnout,
  counted: Tally,
  voters: Str,
) -> Text {
  subject = record.subject_of(motion)
  (call, notice) = (record.motions[motion].call, record.notice)
  reason = match verdict {
    :approved | :rejected => majority_reason(subject, turnout, counted)
    :improper_notice => "it was posted {notice.days_given().with_noun("day", "days")} ahead, and"
      + " this subject needs {subject.rules_for(call).notice}"
    :no_quorum => "{voters} could vote, and this subject needs"
      + " {quorum_needed(subject, call, turnout.members)}"
    :out_of_reach =>
      "{voters} could vote, and approval takes" + " {needed_if_unanimous(subject, turnout)}"
    :tally_too_large =>
      "{counted.total()} were counted but only {voters} could vote," + " so it can't be certified"
    :no_votes => "an empty tally can't be certified"
  }

  "{verdict.title}: {reason}."
}

fn majority_reason(subject: Subject, turnout: Turnout, counted: Tally) -> Text {
  base = base_size(subject.base, turnout, counted)
  needed = subject.majority.needed(base)
  if needed <= counted.in_favor <= counted.against {
    return "a motion needs more votes for than against"
  }

  // Even "any number" takes one vote.
  "{counted.in_favor} voted for it, and it needed {max(needed, 1)} ({subject.majority} of {base})"
}

pub fn flaw(record: Record, found: Flaw) -> Text {
  match found {
    :dates(problem) => problem.message
    :listed_twice(person) => "{names.tidy(record.people[person].name)} is listed twice."
    :unknown_id => "It refers to a person, a motion or a subject that isn't in the record."
    :second_call_without_first => "A motion is on second call, but there's no date of a first."
    :out_of_order => "The log isn't in order of time."
    :impossible(at, refusal) =>
      "At {at.label()}, {record.people[refusal.person].name} {refusal.reason.message}."
    :already_decided(at, motion) =>
      "\"{record.motions[motion].title}\" would already be decided before its vote at {at.label()}."
  }
}
