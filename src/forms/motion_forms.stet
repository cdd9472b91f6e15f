// The forms for a motion and for its tally.
import /src/form { Field, Form, Question, choice, line }
import /src/meeting_time { Minute }
import /src/notice { Call }
import /src/record { Entry, Motion, MotionId, Record, next_id }
import /src/verdict { Tally, empty_tally }
import ./time_forms { read_time, time_field }

pub fn open_new(record: Record) -> Form {
  require not record.subjects.is_empty()

  unused = MotionId(next_id(record.motions.map((id, _) => Int(id))))
  open(record, unused, Motion { title: "", subject: record.subjects.keys()[0], call: :first })
}

pub fn open(record: Record, id: MotionId, motion: Motion) -> Form {
  position = record.subjects.keys().find(motion.subject) else panic("a motion's subject exists")
  var fields: List<Field> = [
    line(:motion_title, motion.title),
    choice(:motion_subject, record.subjects.map((_, subject) => subject.name), position),
  ]
  if record.notice.first_called_for is not none {
    fields.push(choice(:motion_call, Call.all.map(call => "{call.title}"), Int(motion.call)))
  }

  Form { purpose: :motion(id), title: "Motion", fields }
}

pub fn apply(form: Form, id: MotionId, edit record: Record) {
  subject = record.subjects.keys()[form.chosen(:motion_subject)]
  call: Call = if record.notice.first_called_for is none {
    :first
  } else {
    Call.all[form.chosen(:motion_call)]
  }

  record.motions[id] = Motion { title: form.required(:motion_title), subject, call }
}

pub fn open_vote(record: Record, motion: MotionId, at: Minute) -> Form {
  Form {
    purpose: :vote(motion),
    title: "Vote on {record.motions[motion].title}",
    fields: tally_fields(empty_tally) + [time_field(at)],
  }
}

pub fn read_vote(form: Form, motion: MotionId) -> Entry {
  tally = read_tally(form)
  Entry { at: read_time(form), event: :vote(motion, tally) }
}

// Zero is shown as a blank, so that there's nothing to erase before typing.
pub fn tally_fields(tally: Tally) -> List<Field> {
  [
    (Question.in_favor, tally.in_favor),
    (Question.against, tally.against),
    (Question.abstaining, tally.abstaining),
  ].map(((question, count)) => line(question, if count == 0 { "" } else { "{count}" }))
}

pub fn read_tally(form: Form) -> Tally {
  Tally {
    in_favor: form.count(:in_favor) else 0,
    against: form.count(:against) else 0,
    abstaining: form.count(:abstaining) else 0,
  }
}
