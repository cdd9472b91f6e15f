// The form for the community, the place and the dates.
import time { Date }
import /src/form { Form, Question, line }
import /src/notice { Call, Notice }
import /src/record { Record }

pub fn open(notice: Notice) -> Form {
  posted_on = if notice.is_placeholder() { "" } else { "{notice.posted_on}" }
  first_meeting = if notice.call is :second(date) { "{date}" } else { "" }
  Form {
    purpose: :notice,
    title: "Notice of the assembly",
    fields: [
      line(:community, notice.community),
      line(:place, notice.place),
      line(:posted_on, posted_on),
      line(:meets_on, "{notice.meets_on}"),
      line(:first_meeting, first_meeting),
    ],
  }
}

pub fn apply(form: Form, edit record: Record) {
  record.notice = Notice {
    community: form.required(:community),
    place: form.text(:place),
    posted_on: read_date(form, :posted_on),
    meets_on: read_date(form, :meets_on),
    call: read_call(form),
  }
}

fn read_call(form: Form) -> Call {
  if form.text(:first_meeting).is_empty() {
    :first
  } else {
    :second(read_date(form, :first_meeting))
  }
}

fn read_date(form: Form, question: Question) -> Date {
  form.parsed(question, text => Date.parse(text))
}
