// The form for the community, the place and the dates.
import time { Date }
import /src/form { Form, Question, line }
import /src/notice { Notice }
import /src/record { Record }

pub fn open(notice: Notice) -> Form {
  posted_on = if notice.is_placeholder() { "" } else { "{notice.posted_on}" }
  first_meeting = if notice.first_called_for is some(date) { "{date}" } else { "" }
  Form {
    purpose: :notice,
    title: "Notice of the assembly",
    fields: [
      line(:community, notice.community),
      line(:place, notice.place),
      line(:posted_on, posted_on),
      line(:meets_on, "{notice.meets_on}"),
      line(:first_meeting, first_meeting),
    ],
  }
}

pub fn apply(form: Form, edit record: Record) {
  record.notice = Notice {
    community: form.required(:community),
    place: form.text(:place),
    posted_on: read_date(form, :posted_on),
    meets_on: read_date(form, :meets_on),
    first_called_for: read_first_meeting(form),
  }

  if record.notice.first_called_for is none {
    for id in record.motions.keys() { record.motions[id].call = :first }
  }
}

fn read_first_meeting(form: Form) -> Date? {
  if form.text(:first_meeting).is_empty() { none } else { read_date(form, :first_meeting) }
}

pub fn read_date(form: Form, question: Question) -> Date {
  form.parsed(question, text => Date.parse(text))
}
