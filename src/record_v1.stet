// The record as it was saved when a whole meeting had one call. Such files still have to open.
import json { Json }
import time { Date }
import ./hall { ProxyRules }
import ./notice { Call, Notice }
import ./record { Entry, Motion, MotionId, Record, SubjectId }
import ./roll { Roll }
import ./subject { Subject }

pub type CallV1 = first | second(Date)

pub data NoticeV1 { community: Text, place: Text, call: CallV1, posted_on: Date, meets_on: Date }

pub data MotionV1 { title: Text, subject: SubjectId }

pub data RecordV1 {
  notice: NoticeV1,
  proxy_rules: ProxyRules,
  subjects: Map<SubjectId, Subject>,
  people: Roll,
  motions: Map<MotionId, MotionV1>,
  log: List<Entry>,
}

pub RecordV1 is Json

// Every motion takes the meeting's call.
pub fn upgrade(take saved: RecordV1) -> Record {
  RecordV1 { notice, proxy_rules, subjects, people, motions, log } = take saved
  NoticeV1 { community, place, call, posted_on, meets_on } = take notice
  first_called_for = if call is :second(date) { some(date) } else { none }
  motion_call: Call = if call is :first { :first } else { :second }
  var agenda = Map<MotionId, Motion>()
  for id, motion in motions {
    agenda[id] = Motion { title: motion.title, subject: motion.subject, call: motion_call }
  }

  Record {
    notice: Notice { community, place, first_called_for, posted_on, meets_on },
    proxy_rules,
    subjects,
    people,
    motions: agenda,
    log,
  }
}
