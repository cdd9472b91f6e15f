// Why each motion that wasn't decided has to wait, and which call it goes to next.
import ./entitlement { are_peaks, eligible_count, had_turnout, members_after }
import ./notice { Call, Notice }
import ./proceedings { Proceedings }
import ./record { Entry, MotionId }
import ./roll { Roll }
import ./subject { Subject }
import ./verdict {
  Turnout, Verdict, can_reach_majority, empty_tally, follows_the_rules, has_due_notice, has_quorum,
  obstacle,
}

pub data Matter {
  motion: MotionId,
  // At its last vote, or when it came closest to a vote if it was never put.
  turnout: Turnout,
  // It was never put, and more could vote later than at `turnout`, when the roll was larger too.
  is_below_highest_attendance: Bool = false,
  // It's none if the motion was never put, though it could have been decided.
  reason: Verdict?,
  next_call: Call,
}

// The highest eligible attendance at each size of the roll, for each of the two kinds of subject.
type Peaks { with_proxies: List<Turnout>, in_person: List<Turnout> }

// In the order of the agenda.
pub fn matters(proceedings: Proceedings) -> List<Matter> {
  claim result.map(matter => matter.motion) == proceedings.waiting()
  claim every matter in result { has_its_reason(proceedings, matter) }
  claim every matter in result {
    (matter.next_call is :second) == fell_short(proceedings, matter.motion)
  }

  peaks = Peaks {
    with_proxies: proceedings.peaks(allows_proxies: true),
    in_person: proceedings.peaks(allows_proxies: false),
  }

  proceedings.waiting().map(motion => matter(proceedings, peaks, motion))
}

fn matter(proceedings: Proceedings, peaks: Peaks, motion: MotionId) -> Matter {
  proved require are_peaks(
    proceedings.record.people, proceedings.record.log, true, peaks.with_proxies,
  )
  proved require are_peaks(
    proceedings.record.people, proceedings.record.log, false, peaks.in_person,
  )

  claim result.motion == motion and has_its_reason(proceedings, result)
  claim (result.next_call is :second) == fell_short(proceedings, motion)

  record = proceedings.record
  call = record.motions[motion].call
  if proceedings.last_vote(motion) is some(vote) {
    return Matter {
      motion,
      turnout: vote.turnout,
      reason: vote.verdict,
      next_call: next_call(call, vote.verdict),
    }
  }

  subject = record.subject_of(motion)
  turnouts = if subject.allows_proxies { peaks.with_proxies } else { peaks.in_person }
  turnout = closest(subject, call, record.notice, turnouts)
  proof no_moment_is_closer(
    record.people, record.log, subject, call, record.notice, turnouts, turnout,
  )
  is_below_highest_attendance = turnouts.any(peak => peak.eligible > turnout.eligible)
  reason = obstacle(subject, call, record.notice, turnout)
  Matter {
    motion,
    turnout,
    is_below_highest_attendance,
    reason,
    next_call: next_call(call, reason),
  }
}

// The moment by which a motion that was never put is judged. An admission can raise the quorum, so
// that needn't be the one with the highest attendance.
//
// Of moments that came equally close, it takes the highest attendance, since the minutes say that
// "at most" so many could vote. Of those it takes the largest roll, which is the latest because a
// roll only grows, so that the minutes give the quorum that was last in force.
fn closest(subject: Subject, call: Call, notice: Notice, peaks: [Turnout]) -> Turnout {
  claim peaks.has(result)
  claim every peak in peaks {
    is_no_closer(subject, call, notice, peak.members, peak.eligible, result)
  }

  peaks.max_by(peak => (closeness(subject, call, notice, peak), peak.eligible, peak.members))
    else panic("the roll has had at least one size")
}

// How far a vote at this turnout would have got, going by the first thing that would have stopped
// it. `conditions_met` works out the same number from the rules themselves, to check this one.
fn closeness(subject: Subject, call: Call, notice: Notice, turnout: Turnout) -> Int {
  claim result == conditions_met(subject, call, notice, turnout.members, turnout.eligible)

  match obstacle(subject, call, notice, turnout) {
    none => 3
    some(:out_of_reach) => 2
    some(:no_quorum) => 1
    else => 0  // The notice was improper.
  }
}

fn next_call(call: Call, reason: Verdict?) -> Call {
  if call is :first and reason is some(:no_quorum) { :second } else { :first }
}

// It's the last vote's verdict, or else what would have stopped a vote when it came closest.
spec fn has_its_reason(proceedings: Proceedings, matter: Matter) -> Bool {
  record = proceedings.record
  listed = record.motions.get(matter.motion) else return false
  subject = record.subjects.get(listed.subject) else return false
  if proceedings.last_vote(matter.motion) is some(vote) {
    return matter.reason == vote.verdict and matter.turnout == vote.turnout
  }

  had_turnout(record.people, record.log, subject.allows_proxies, matter.turnout)
    and every end in 0..=record.log.size {
      is_no_closer(
        subject,
        listed.call,
        record.notice,
        members_after(record.people, record.log[..end]),
        eligible_count(record.people, record.log[..end], subject.allows_proxies),
        matter.turnout,
      )
    }
    and matter.reason is not some(:no_votes)
    and follows_the_rules(
      matter.reason else :no_votes,
      subject,
      listed.call,
      record.notice,
      matter.turnout,
      empty_tally,
    )
}

// A moment with these numbers met fewer of a vote's conditions than `best`, or as many with no
// higher attendance.
spec fn is_no_closer(
  subject: Subject,
  call: Call,
  notice: Notice,
  members: Int,
  eligible: Int,
  best: Turnout,
) -> Bool {
  met = conditions_met(subject, call, notice, members, eligible)
  most = conditions_met(subject, call, notice, best.members, best.eligible)
  met < most or (met == most and eligible <= best.eligible)
}

// Each of the notice, the quorum and a majority in reach counts only if those before it do.
spec fn conditions_met(
  subject: Subject,
  call: Call,
  notice: Notice,
  members: Int,
  eligible: Int,
) -> Int {
  if not has_due_notice(subject, call, notice) { return 0 }
  if not has_quorum(subject, call, members, eligible) { return 1 }
  if can_reach_majority(subject, members, eligible) { 3 } else { 2 }
}

// Only the peaks need comparing, since with the same roll, more voters never meet fewer conditions.
proof fn no_moment_is_closer(
  people: Roll,
  log: [Entry],
  subject: Subject,
  call: Call,
  notice: Notice,
  peaks: [Turnout],
  best: Turnout,
) {
  require are_peaks(people, log, subject.allows_proxies, peaks)
  require every peak in peaks {
    is_no_closer(subject, call, notice, peak.members, peak.eligible, best)
  }

  claim every end in 0..=log.size {
    is_no_closer(
      subject,
      call,
      notice,
      members_after(people, log[..end]),
      eligible_count(people, log[..end], subject.allows_proxies),
      best,
    )
  } by {
    fewer_are_no_closer(
      subject,
      call,
      notice,
      members_after(people, log[..end]),
      eligible_count(people, log[..end], subject.allows_proxies),
      peaks,
    )
  }
}

proof fn fewer_are_no_closer(
  subject: Subject,
  call: Call,
  notice: Notice,
  members: Int,
  eligible: Int,
  peaks: [Turnout],
) {
  claim every peak in peaks {
    if eligible <= peak.eligible {
      conditions_met(subject, call, notice, members, eligible)
        <= conditions_met(subject, call, notice, members, peak.eligible)
    }
  }
}

// The motion was on a properly noticed first call, and lacked its quorum: when it was last put, or
// if it never was, from the start of the meeting to its end.
pub spec fn fell_short(proceedings: Proceedings, motion: MotionId) -> Bool {
  record = proceedings.record
  listed = record.motions.get(motion) else return false
  subject = record.subjects.get(listed.subject) else return false
  listed.call is :first
    and has_due_notice(subject, :first, record.notice)
    and match proceedings.last_vote(motion) {
      some(vote) => not has_quorum(subject, :first, vote.turnout.members, vote.voters.size)
      none => every end in 0..=record.log.size {
        not has_quorum(
          subject,
          :first,
          members_after(record.people, record.log[..end]),
          eligible_count(record.people, record.log[..end], subject.allows_proxies),
        )
      }
    }
}
