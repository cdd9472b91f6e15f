// A form that's being filled in. The modules in forms/ make each kind, and apply it to the record.
import ./names

pub table Question | label: Str         | hint: Str {
  community        | "Community"        | "The name of the ejido or community."
  place            | "Place"            | "Where the assembly meets."
  posted_on        | "Notice posted"    | "Year, month and day, as in 2027-03-04."
  meets_on         | "Meeting date"     | "Year, month and day, as in 2027-03-14."
  first_meeting    | "First called for" | "On a second call, the date of the meeting that fell short. On a first call, leave it blank."
}

pub type Answer = line(Text)

pub data Field { question: Question, answer: Answer }

pub fn line(question: Question, text: Str) -> Field { Field { question, answer: :line(text) } }

pub type Purpose = | notice

pub data Form { purpose: Purpose, title: Text, fields: List<Field>, error: Text = "" }

pub data Invalid { question: Question, message: Text }

fn Form.answer(self, question: Question) -> read Answer {
  position = @fields.find_where(field => field.question == question)
  @fields[position else panic("a form is read only for what it asks")].answer
}

pub fn Form.text(self, question: Question) -> Text {
  match @answer(question) {
    :line(typed) => names.tidy(typed)
  }
}

pub fn Form.required(self, question: Question) -> Text {
  typed = @text(question)
  if typed.is_empty() { fail Invalid { question, message: "This can't be blank." } }
  typed
}

pub fn Form.parsed<T: Owned>(self, question: Question, parse: fn(Str) -> T?) -> T {
  typed = @required(question)
  parse(typed) else fail Invalid { question, message: "\"{typed}\" isn't valid here." }
}
