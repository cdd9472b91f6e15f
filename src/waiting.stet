// Why each motion that wasn't decided has to wait, and which call it goes to next.
import ./entitlement { eligible_count, is_highest_attendance }
import ./notice { Call }
import ./proceedings { Proceedings }
import ./record { MotionId }
import ./roll { member_count }
import ./verdict {
  Turnout, Verdict, empty_tally, follows_the_rules, has_due_notice, has_quorum, obstacle,
}

pub data Matter {
  motion: MotionId,
  // At its last vote, or at its subject's highest attendance if it was never put.
  turnout: Turnout,
  // It's none if the motion was never put, though it could have been decided.
  reason: Verdict?,
  next_call: Call,
}

// The highest eligible attendance, for each of the two kinds of subject.
type Peaks { with_proxies: Size, in_person: Size }

// In the order of the agenda.
pub fn matters(proceedings: Proceedings) -> List<Matter> {
  claim result.map(matter => matter.motion) == proceedings.waiting()
  claim every matter in result { has_its_reason(proceedings, matter) }
  claim every matter in result {
    (matter.next_call is :second) == fell_short(proceedings, matter.motion)
  }

  peaks = Peaks {
    with_proxies: proceedings.highest_attendance(allows_proxies: true),
    in_person: proceedings.highest_attendance(allows_proxies: false),
  }

  proceedings.waiting().map(motion => matter(proceedings, peaks, motion))
}

fn matter(proceedings: Proceedings, peaks: Peaks, motion: MotionId) -> Matter {
  proved require is_highest_attendance(
    proceedings.record.people, proceedings.record.log, true, peaks.with_proxies,
  )
  proved require is_highest_attendance(
    proceedings.record.people, proceedings.record.log, false, peaks.in_person,
  )

  claim result.motion == motion and has_its_reason(proceedings, result)
  claim (result.next_call is :second) == fell_short(proceedings, motion)

  record = proceedings.record
  call = record.motions[motion].call
  if proceedings.last_vote(motion) is some(vote) {
    return Matter {
      motion,
      turnout: vote.turnout,
      reason: vote.verdict,
      next_call: next_call(call, vote.verdict),
    }
  }

  subject = record.subject_of(motion)
  eligible = if subject.allows_proxies { peaks.with_proxies } else { peaks.in_person }
  turnout = Turnout { members: member_count(record.people), eligible }
  reason = obstacle(subject, call, record.notice, turnout)
  Matter { motion, turnout, reason, next_call: next_call(call, reason) }
}

fn next_call(call: Call, reason: Verdict?) -> Call {
  if call is :first and reason is some(:no_quorum) { :second } else { :first }
}

// It's the last vote's verdict, or else what would have stopped a vote at the highest attendance.
spec fn has_its_reason(proceedings: Proceedings, matter: Matter) -> Bool {
  record = proceedings.record
  listed = record.motions.get(matter.motion) else return false
  subject = record.subjects.get(listed.subject) else return false
  if proceedings.last_vote(matter.motion) is some(vote) {
    return matter.reason == vote.verdict and matter.turnout == vote.turnout
  }

  is_highest_attendance(record.people, record.log, subject.allows_proxies, matter.turnout.eligible)
    and matter.turnout.members == record.people.values().count(person => person.is_member)
    and matter.reason is not some(:no_votes)
    and follows_the_rules(
      matter.reason else :no_votes,
      subject,
      listed.call,
      record.notice,
      matter.turnout,
      empty_tally,
    )
}

// The motion was on a properly noticed first call, and lacked its quorum: when it was last put, or
// if it never was, from the start of the meeting to its end.
pub spec fn fell_short(proceedings: Proceedings, motion: MotionId) -> Bool {
  record = proceedings.record
  listed = record.motions.get(motion) else return false
  subject = record.subjects.get(listed.subject) else return false
  members = record.people.values().count(person => person.is_member)
  listed.call is :first
    and has_due_notice(subject, :first, record.notice)
    and match proceedings.last_vote(motion) {
      some(vote) => not has_quorum(subject, :first, members, vote.voters.size)
      none => every end in 0..=record.log.size {
        not has_quorum(
          subject,
          :first,
          members,
          eligible_count(record.people, record.log[..end], subject.allows_proxies),
        )
      }
    }
}
