// The record of the meeting that takes up what this one left waiting.
import time { Date }
import ./notice { DateProblem, Notice }
import ./proceedings { Proceedings }
import ./record { Motion, MotionId, Record }
import ./waiting

// The waiting motions, each on the call that the minutes give it.
fn agenda(proceedings: Proceedings) -> Map<MotionId, Motion> {
  var motions = Map<MotionId, Motion>()
  for matter in waiting.matters(proceedings) {
    motions[matter.motion] = Motion {
      ..proceedings.record.motions[matter.motion],
      call: matter.next_call,
    }
  }

  motions
}

pub fn call(proceedings: Proceedings, place: Str, posted_on: Date, meets_on: Date) -> Record {
  held = proceedings.record
  if posted_on.is_before(held.notice.meets_on) { fail DateProblem.posted_before_this_meeting }
  if posted_on.is_after(meets_on) { fail DateProblem.posted_after_meeting }

  motions = agenda(proceedings)
  has_second_call = motions.any((_, motion) => motion.call is :second)
  var members = copy held.people
  members.retain((_, person) => person.is_member)
  Record {
    notice: Notice {
      community: held.notice.community,
      place,
      first_called_for: if has_second_call { held.notice.meets_on } else { none },
      posted_on,
      meets_on,
    },
    proxy_rules: held.proxy_rules,
    subjects: held.subjects,
    people: members,
    motions,
    log: [],
  }
}
