// Plays a record's log from the start, and judges each vote by the hall as it was then.
part proofs/proceedings

import ./entitlement {
  are_peaks, eligible_count, holder_of, is_member_after, is_present, is_roll_after, members_after,
  right_to_vote,
}
import ./hall {
  Electorate, Hall, Movement, Refusal, electorate_obeys_proxy_rules, obeys_proxy_rules,
}
import ./headcount { Headcount }
import ./meeting_time { Minute }
import ./notice { DateProblem }
import ./possibility { can_follow, is_decided, is_possible, proxies_held, would_decide }
import ./record {
  Entry, Event, MotionId, Record, adds_entry, entries_until, is_in_time_order, splits_at,
  with_entry,
}
import ./roll { PersonId, Roll, is_member, member_count }
import ./verdict { Tally, Turnout, Verdict, judge }

pub data Vote {
  // Where the vote is in the log.
  position: Size,
  at: Minute,
  motion: MotionId,
  tally: Tally,
  voters: Electorate,
  turnout: Turnout,
  verdict: Verdict,
}

// Why a record can't be an account of a real meeting.
pub type Flaw =
  | dates(DateProblem)
  | listed_twice(PersonId)
  | unknown_id
  | second_call_without_first
  | out_of_order
  | impossible(Minute, Refusal)
  | already_decided(Minute, MotionId)

// A record that has no flaw, and the result of each vote in it.
pub type Proceedings { pub readonly record: Record, pub readonly votes: List<Vote> }
  claim every vote in @votes { is_faithful(@record, vote) }

  claim every vote in @votes { has_lawful_proxies(@record, vote) }

  // So a position in the log stands for a time.
  claim is_in_time_order(@record.log)

  claim is_possible(@record)

  // Votes are counted by id, so one person mustn't have two.
  claim roll.has_distinct_names(@record.people)

  // No vote in the log is passed over.
  claim every position, entry in @record.log {
    if entry.event is :vote(_, _) { @votes.any(vote => vote.position == position) }
  }

  // The votes are in the order of the log, so none is judged twice.
  claim are_in_order(@votes)

  // Once a motion is decided, it isn't put again.
  claim are_final(@votes)

  // No motion is both approved and rejected.
  claim every vote in @votes {
    every other in @votes {
      if vote.verdict is :approved and other.verdict is :rejected { vote.motion != other.motion }
    }
  }

spec fn are_in_order(votes: [Vote]) -> Bool {
  every later in 0..votes.size {
    every earlier in 0..later { votes[earlier].position < votes[later].position }
  }
}

spec fn are_final(votes: [Vote]) -> Bool {
  every later in 0..votes.size {
    every earlier in 0..later {
      if votes[earlier].verdict is :approved | :rejected {
        votes[earlier].motion != votes[later].motion
      }
    }
  }
}

// A holder who has to be a member was one by the time of the vote.
spec fn has_lawful_proxies(record: Record, vote: Vote) -> Bool {
  vote.position <= record.log.size
    and obeys_proxy_rules(record.proxy_rules, vote.voters, person => {
      is_member_after(record.people, record.log[..vote.position], person)
    })
}

// The vote is one that's in the log, and is judged by the entries before it, whatever comes later.
spec fn is_faithful(record: Record, vote: Vote) -> Bool {
  entry = record.log.get(vote.position) else return false
  entry.at == vote.at
    and entry.event == :vote(vote.motion, vote.tally)
    and is_judged_after(record, record.log[..vote.position], vote)
}

// Its voters are exactly those whom `log` entitles, and its verdict is the one for that many.
spec fn is_judged_after(record: Record, log: [Entry], vote: Vote) -> Bool {
  motion = record.motions.get(vote.motion) else return false
  subject = record.subjects.get(motion.subject) else return false
  vote.turnout.members == members_after(record.people, log)
    and vote.turnout.eligible == vote.voters.size
    and every person: PersonId {
      vote.voters.get(person) == right_to_vote(record.people, log, subject.allows_proxies, person)
    }
    and verdict.follows_the_rules(
      vote.verdict, subject, motion.call, record.notice, vote.turnout, vote.tally,
    )
}

pub fn Proceedings.new(take record: Record) -> Proceedings {
  // A record is refused only if it can't be true.
  claim succeeds == is_possible(old record)
  claim if succeeds { identical(result.record, old record) }
  claim never panics
  claim terminates

  if record.notice.date_problem() is some(problem) { fail Flaw.dates(problem) }
  if roll.listed_twice(record.people) is some(person) { fail Flaw.listed_twice(person) }
  if not has_only_known_ids(record) { fail Flaw.unknown_id }
  if record.notice.first_called_for is none
      and record.motions.any((_, motion) => motion.call is :second) {
    fail Flaw.second_call_without_first
  }

  if not record.log.map(entry => entry.at).is_sorted() { fail Flaw.out_of_order }

  prove is_in_time_order(record.log)
  votes = judge_votes(record)
  Proceedings { record, votes }
}

fn has_only_known_ids(record: Record) -> Bool {
  record.motions.all((_, motion) => record.subjects.has(motion.subject))
    and record.log.all(entry => is_known(record, entry.event))
}

fn is_known(record: Record, event: Event) -> Bool {
  match event {
    :movement(:arrival(person) | :departure(person) | :revocation(person) | :admission(person)) =>
      record.people.has(person)
    :movement(:proxy(proxy)) => record.people.has(proxy.member) and record.people.has(proxy.holder)
    :vote(motion, _) => record.motions.has(motion)
  }
}

// The hall is the one that the entries in `log` lead to.
spec fn is_hall_after(record: Record, log: [Entry], hall: Hall) -> Bool {
  is_roll_after(record.people, log, hall.people)
    and hall.rules == record.proxy_rules
    and every person: PersonId { hall.present.has(person) == is_present(log, person) }
    and every person: PersonId { hall.holders.get(person) == holder_of(log, person) }
}

fn judge_votes(record: Record) -> List<Vote> {
  proved require has_only_known_ids(record)

  claim succeeds == every position, entry in record.log {
    can_follow(record, record.log[..position], entry.event)
  }

  claim if succeeds {
    are_in_order(result)
      and are_final(result)
      and every vote in result {
        is_faithful(record, vote) and has_lawful_proxies(record, vote)
      }
      and every position, entry in record.log {
        if entry.event is :vote(_, _) { result.any(vote => vote.position == position) }
      }
  }

  var hall = Hall.new(record.people, record.proxy_rules), votes = List<Vote>()
  for position, entry in record.log {
    invariant is_hall_after(record, record.log[..position], hall)
    invariant every done in 0..position {
      can_follow(record, record.log[..done], record.log[done].event)
    }

    invariant every motion: MotionId {
      is_decided(record, record.log[..position], motion)
        == votes.any(vote => vote.motion == motion and vote.verdict.is_certified)
    }

    invariant every vote in votes { is_faithful(record, vote) }
    invariant every vote in votes { has_lawful_proxies(record, vote) }
    invariant every vote in votes { vote.position < position }
    invariant are_in_order(votes) and are_final(votes)

    match entry.event {
      :movement(movement) => {
        proof hall_refuses_the_impossible(record, record.log[..position], hall, movement)
        hall.apply(movement) catch refusal { fail Flaw.impossible(entry.at, refusal) }
      }
      :vote(motion, tally) => {
        if votes.any(vote => vote.motion == motion and vote.verdict.is_certified) {
          fail Flaw.already_decided(entry.at, motion)
        }

        vote = judge_vote(record, hall, position, entry.at, motion, tally)
        proof certified_if_it_decides(record, vote)
        votes.push(vote)
      }
    }
  }

  votes
}

fn judge_vote(
  record: Record,
  hall: Hall,
  position: Size,
  at: Minute,
  motion: MotionId,
  tally: Tally,
) -> Vote {
  claim obeys_proxy_rules(hall.rules, result.voters, person => is_member(hall.people, person))
  claim result.turnout.members == member_count(hall.people)

  subject = record.subject_of(motion)
  voters = hall.electorate(subject.allows_proxies)
  proof electorate_obeys_proxy_rules(hall, subject.allows_proxies, voters)
  turnout = Turnout { members: member_count(hall.people), eligible: voters.size }
  verdict = judge(subject, record.motions[motion].call, record.notice, turnout, tally)
  Vote { position, at, motion, tally, voters, turnout, verdict }
}

pub spec fn Proceedings.is_hall_at(self, minute: Minute, hall: Hall) -> Bool {
  is_hall_after(@record, entries_until(@record.log, minute), hall)
}

// The hall at the end of this minute.
pub fn Proceedings.hall_at(self, minute: Minute) -> Hall {
  claim @is_hall_at(minute, result)
  claim never panics

  end = @record.position_for(minute)
  proof splits_at(@record.log, minute, end)
  var hall = Hall.new(@record.people, @record.proxy_rules)
  for position in 0..end {
    invariant is_hall_after(@record, @record.log[..position], hall)

    if @record.log[position].event is :movement(movement) {
      proof hall_refuses_the_impossible(@record, @record.log[..position], hall, movement)
      hall.apply(movement) catch _ { panic("this log has been played before") }
    }
  }

  hall
}

// The roll at the end of the log, on which everyone who was admitted is a member.
pub fn Proceedings.closing_roll(self) -> Roll {
  claim is_roll_after(@record.people, @record.log, result)

  var people = copy @record.people
  for position, entry in @record.log {
    invariant is_roll_after(@record.people, @record.log[..position], people)

    if entry.event is :movement(:admission(person)) { people[person].is_member = true }
  }

  people
}

// For each size that the roll had, the most members who could vote while it had that size.
pub fn Proceedings.peaks(self, allows_proxies: Bool) -> List<Turnout> {
  claim are_peaks(@record.people, @record.log, allows_proxies, result)

  var headcount = Headcount(@record.people, @record.proxy_rules, allows_proxies)
  var earlier = List<Turnout>()
  var peak = Turnout { members: member_count(@record.people), eligible: 0 }
  for position, entry in @record.log {
    invariant is_hall_after(@record, @record.log[..position], headcount.hall)
    invariant peak.members == member_count(headcount.hall.people)
    invariant are_peaks(@record.people, @record.log[..position], allows_proxies, earlier + [peak])

    spec before = earlier + [peak]
    if entry.event is :movement(movement) {
      headcount.apply(movement) catch _ { panic("this log has been played before") }
      if movement is :admission(_) {
        earlier.push(peak)
        peak = Turnout { members: peak.members + 1, eligible: 0 }
      }
    }

    prove is_hall_after(@record, @record.log[..position + 1], headcount.hall)
    proof roll_has_the_members(@record.people, @record.log[..position + 1], headcount.hall.people)
    proof voters_are_the_eligible(
      @record.people,
      @record.log[..position + 1],
      allows_proxies,
      headcount.voters,
    )
    peak.eligible = max(peak.eligible, headcount.voters.size)
    proof peaks_go_on(
      @record.people,
      @record.log,
      position,
      allows_proxies,
      before,
      earlier + [peak],
      Turnout { members: peak.members, eligible: headcount.voters.size },
    )
  }

  earlier + [peak]
}

// How a vote would be judged if it were entered for this minute, whose hall is given.
pub fn Proceedings.foresee(self, hall: Hall, at: Minute, motion: MotionId, tally: Tally) -> Vote {
  proved require @is_hall_at(at, hall)

  claim (result.at, result.motion, result.tally) == (at, motion, tally)
  claim result.position == entries_until(@record.log, at).size
  claim is_judged_after(@record, entries_until(@record.log, at), result)

  proof splits_at(@record.log, at, @record.position_for(at))
  proof roll_has_the_members(@record.people, entries_until(@record.log, at), hall.people)
  judge_vote(@record, hall, @record.position_for(at), at, motion, tally)
}

// A motion can be put again until it's decided, so its last vote is the one that stands.
pub fn Proceedings.last_vote(self, motion: MotionId) -> read Vote? {
  claim (result is none) == every vote in @votes { vote.motion != motion }
  claim if result is some(last) {
    last.motion == motion and @votes.any(vote => identical(vote, last)) and every vote in @votes {
      if vote.motion == motion { vote.position <= last.position }
    }
  }

  // A decision is never hidden behind another attempt.
  claim every vote in @votes {
    if vote.motion == motion and vote.verdict is :approved | :rejected {
      result is some(last) and identical(last, vote)
    }
  }

  @votes.last_where(vote => vote.motion == motion)
}

// The motions that have to wait for another meeting, in the order of the agenda.
pub fn Proceedings.waiting(self) -> List<MotionId> {
  claim every motion: MotionId {
    result.has(motion)
      == (@record.motions.has(motion) and every vote in @votes {
        if vote.motion == motion { vote.verdict != :approved and vote.verdict != :rejected }
      })
  }

  claim result.all_distinct(motion => motion)
  claim result == @record.motions.keys().filter(motion => result.has(motion))

  @record.motions.keys().filter(motion => {
    not @votes.any(vote => vote.motion == motion and vote.verdict.is_certified)
  })
}

// The forecast for a vote is what's recorded when that vote is entered.
pub proof fn forecast_comes_true(
  before: Proceedings,
  after: Proceedings,
  at: Minute,
  motion: MotionId,
  tally: Tally,
) {
  require adds_entry(before.record, after.record, Entry { at, event: :vote(motion, tally) })

  claim if before.foresee(before.hall_at(at), at, motion, tally) returns forecast {
    after.votes.any(vote => vote == forecast)
  }

  if before.foresee(before.hall_at(at), at, motion, tally) returns forecast {
    recorded_as_foreseen(before, after, forecast)
  }
}

// Coming or going later doesn't change a vote, even in the same minute, and nor does a later vote.
pub proof fn later_entry_changes_no_vote(
  before: Proceedings,
  after: Proceedings,
  entry: Entry,
  vote: Vote,
) {
  require adds_entry(before.record, after.record, entry)
  require before.votes.any(recorded => identical(recorded, vote)), vote.at <= entry.at

  claim after.votes.any(recorded => recorded == vote)

  split = before.record.position_for(entry.at)
  splits_at(before.record.log, entry.at, split)
  faithful_vote_is_recorded(after, vote)
}
