// The form that holds the meeting's clock, and the field in which other forms ask for a time.
import /src/form { Field, Form, line }
import /src/meeting_time { Minute }

pub fn time_field(at: Minute?) -> Field { line(:time, at?.label() else "") }

pub fn read_time(form: Form) -> Minute { form.parsed(:time, meeting_time.parse) }

pub fn open_clock(held_at: Minute?) -> Form {
  Form {
    purpose: :clock,
    title: "Time of the next entries",
    fields: [line(:clock, held_at?.label() else "")],
  }
}

// Returns none to follow the computer's clock.
pub fn read_clock(form: Form) -> Minute? {
  if form.text(:clock).is_empty() { none } else { form.parsed(:clock, meeting_time.parse) }
}
