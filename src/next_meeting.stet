// The record of the meeting that takes up what this one left waiting.
import time { Date }
import ./entitlement { is_member_after }
import ./notice { DateProblem, Notice }
import ./possibility { is_possible }
import ./proceedings { Proceedings }
import ./record { Motion, MotionId, Record }
import ./waiting { fell_short }

// The waiting motions, each on the call that the minutes give it.
fn agenda(proceedings: Proceedings) -> Map<MotionId, Motion> {
  claim is_carried_over(proceedings, result)

  var motions = Map<MotionId, Motion>()
  for done, matter in waiting.matters(proceedings) {
    invariant motions.keys() == proceedings.waiting()[..done]

    motions[matter.motion] = Motion {
      ..proceedings.record.motions[matter.motion],
      call: matter.next_call,
    }
  }

  motions
}

pub fn call(proceedings: Proceedings, place: Str, posted_on: Date, meets_on: Date) -> Record {
  claim succeeds
    == (proceedings.record.notice.meets_on.day_number()
      <= posted_on.day_number()
      <= meets_on.day_number())
  claim if succeeds { is_carried_over(proceedings, result.motions) }
  claim if succeeds { starts_afresh(proceedings.record, result) }
  claim if succeeds {
    result.notice.first_called_for
      == if result.motions.any((_, motion) => motion.call is :second) {
        some(proceedings.record.notice.meets_on)
      } else {
        none
      }
  }

  // The program will open it.
  claim if succeeds { is_possible(result) }

  held = proceedings.record
  if posted_on.is_before(held.notice.meets_on) { fail DateProblem.posted_before_this_meeting }
  if posted_on.is_after(meets_on) { fail DateProblem.posted_after_meeting }

  motions = agenda(proceedings)
  has_second_call = motions.any((_, motion) => motion.call is :second)
  var members = proceedings.closing_roll()
  members.retain((_, person) => person.is_member)
  Record {
    notice: Notice {
      community: held.notice.community,
      place,
      first_called_for: if has_second_call { held.notice.meets_on } else { none },
      posted_on,
      meets_on,
    },
    proxy_rules: held.proxy_rules,
    subjects: held.subjects,
    people: members,
    motions,
    log: [],
  }
}

// No waiting motion is lost or repeated, no decided one comes back, and none is eased without
// cause.
spec fn is_carried_over(proceedings: Proceedings, motions: Map<MotionId, Motion>) -> Bool {
  motions.keys() == proceedings.waiting() and every id, motion in motions {
    proceedings.record.motions.get(id) is some(was)
      and motion.title == was.title
      and motion.subject == was.subject
      and (motion.call is :second) == fell_short(proceedings, id)
  }
}

// It has the community, its members and its rules, and no guests or entries. Someone who was
// admitted is a member like the others, in their place in the list.
spec fn starts_afresh(held: Record, next: Record) -> Bool {
  next.notice.community == held.notice.community
    and next.people.keys()
      == held.people.keys().filter(id => is_member_after(held.people, held.log, id))
    and every id, person in next.people {
      person.is_member and held.people.get(id) is some(was) and person.name == was.name
    }
    and next.proxy_rules == held.proxy_rules
    and identical(next.subjects, held.subjects)
    and next.log.is_empty()
}
