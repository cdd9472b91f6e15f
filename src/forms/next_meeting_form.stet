// The form that calls the next meeting.
import time { Date }
import /src/form { Form, Invalid, line }
import /src/next_meeting
import /src/notice { Notice, common_period }
import /src/proceedings { Proceedings }
import /src/record { Record }
import /src/wording
import ./notice_form { read_date }

pub fn open(notice: Notice) -> Form {
  Form {
    purpose: :next_meeting,
    title: "Notice of the next meeting",
    fields: [line(:place, notice.place), line(:posted_on, ""), line(:meets_on, "")],
  }
}

pub fn read_record(form: Form, proceedings: Proceedings) -> Record {
  (posted_on, meets_on) = (read_date(form, :posted_on), read_date(form, :meets_on))
  next_meeting.call(proceedings, form.text(:place), posted_on, meets_on) catch problem {
    fail Invalid { question: :posted_on, message: problem.message }
  }
}

// Which meeting dates would suit, and which motions the one that's typed doesn't.
pub fn advice(form: Form, proceedings: Proceedings) -> Text {
  posted_on = read_date(form, :posted_on)
  meets_on = Date.parse(form.text(:meets_on))

  // The dates that suit don't depend on the meeting date, so one stands in until that's typed.
  next = next_meeting.call(
    proceedings,
    "",
    posted_on,
    max(meets_on else posted_on, posted_on),
  ) catch problem {
    return problem.message
  }

  dates = suitable_dates(next)
  if meets_on == next.notice.meets_on and wording.improperly_noticed(next) is some(motions) {
    return "{dates}\nThe notice would be improper for {motions}."
  }

  dates
}

fn suitable_dates(next: Record) -> Text {
  if next.motions.is_empty() { return "Nothing is waiting, so any meeting date suits." }

  no_date = "No meeting date suits every waiting motion."
  period =
    common_period(next.motions.keys().map(motion => next.period_for(motion))) else return no_date

  // A period can run past the end of the calendar.
  posted_on = next.notice.posted_on
  earliest = posted_on.plus_days(period.min_days) else return no_date
  if period.max_days is some(most) and posted_on.plus_days(most) is some(latest) {
    if latest == earliest { return "Only {earliest} suits every waiting motion." }
    return "The dates from {earliest} to {latest} suit every waiting motion."
  }

  "The dates from {earliest} onward suit every waiting motion."
}
