// The form that calls the next meeting.
import /src/form { Form, Invalid, line }
import /src/next_meeting
import /src/notice { Notice }
import /src/proceedings { Proceedings }
import /src/record { Record }
import ./notice_form { read_date }

pub fn open(notice: Notice) -> Form {
  Form {
    purpose: :next_meeting,
    title: "Notice of the next meeting",
    fields: [line(:place, notice.place), line(:posted_on, ""), line(:meets_on, "")],
  }
}

pub fn read_record(form: Form, proceedings: Proceedings) -> Record {
  (posted_on, meets_on) = (read_date(form, :posted_on), read_date(form, :meets_on))
  next_meeting.call(proceedings, form.text(:place), posted_on, meets_on) catch problem {
    fail Invalid { question: :posted_on, message: problem.message }
  }
}
