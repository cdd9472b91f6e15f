// Why each motion that wasn't decided has to wait, and which call it goes to next.
import ./notice { Call }
import ./proceedings { Proceedings }
import ./record { MotionId }
import ./roll { member_count }
import ./verdict { Turnout, Verdict, obstacle }

pub data Matter {
  motion: MotionId,
  // At its last vote, or at its subject's highest attendance if it was never put.
  turnout: Turnout,
  // It's none if the motion was never put, though it could have been decided.
  reason: Verdict?,
  next_call: Call,
}

// The highest eligible attendance, for each of the two kinds of subject.
type Peaks { with_proxies: Size, in_person: Size }

// In the order of the agenda.
pub fn matters(proceedings: Proceedings) -> List<Matter> {
  peaks = Peaks {
    with_proxies: proceedings.highest_attendance(allows_proxies: true),
    in_person: proceedings.highest_attendance(allows_proxies: false),
  }

  proceedings.waiting().map(motion => matter(proceedings, peaks, motion))
}

fn matter(proceedings: Proceedings, peaks: Peaks, motion: MotionId) -> Matter {
  record = proceedings.record
  call = record.motions[motion].call
  if proceedings.last_vote(motion) is some(vote) {
    return Matter {
      motion,
      turnout: vote.turnout,
      reason: vote.verdict,
      next_call: next_call(call, vote.verdict),
    }
  }

  subject = record.subject_of(motion)
  eligible = if subject.allows_proxies { peaks.with_proxies } else { peaks.in_person }
  turnout = Turnout { members: member_count(record.people), eligible }
  reason = obstacle(subject, call, record.notice, turnout)
  Matter { motion, turnout, reason, next_call: next_call(call, reason) }
}

fn next_call(call: Call, reason: Verdict?) -> Call {
  if call is :first and reason is some(:no_quorum) { :second } else { :first }
}
