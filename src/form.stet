// A form that's being filled in. The modules in forms/ make each kind, and apply it to the record.
import unicode
import ./names
import ./record { MotionId, SubjectId }
import ./roll { PersonId }

const period_hint =
  "The days from posting the notice to the meeting, as in 8 to 15, or at least 30."

const tally_hint = "The number counted, including proxies. A blank is zero."
const threshold_hint = "An exact fraction, as in: at least 2/3, more than 1/2, 1/2 plus one, or any number. For short: 2/3, >1/2, 1/2+1, any."

pub table Question | label: Str            | hint: Str {
  community        | "Community"           | "The name of the ejido or community."
  place            | "Place"               | "Where the assembly meets."
  posted_on        | "Notice posted"       | "Year, month and day, as in 2027-03-04."
  meets_on         | "Meeting date"        | "Year, month and day, as in 2027-03-14."
  first_meeting    | "First called for"    | "On a second call, the date of the meeting that fell short. On a first call, leave it blank."
  names            | "Name"                | "Type one name, or paste a list with a name on each line. Enter adds the names. Press Esc when everyone has been added."
  person_name      | "Name"                | "As it should appear in the minutes."
  membership       | "Standing"            | "Only members vote. A guest is anyone else who attends or holds a proxy."
  time             | "Time"                | "On a 24-hour clock, as in 14:30. After midnight, write 00:15+1."
  clock            | "Time"                | "As in 14:30. It stays there until you change it or make a later entry. Leave it blank to follow the computer's clock."
  holder           | "Held by"             | "Enough of the holder's name to tell who it is."
  max_proxies      | "Most per holder"     | "Write 0 to accept no proxies, or leave it blank for no limit."
  holders          | "Who may hold one"    | "A guest who holds a proxy has no vote of their own."
  subject_name     | "Subject"             | "A kind of matter that has its own rules."
  first_notice     | "First call: notice"  | period_hint
  first_quorum     | "First call: quorum"  | threshold_hint
  second_notice    | "Second call: notice" | period_hint
  second_quorum    | "Second call: quorum" | threshold_hint
  majority         | "Majority"            | threshold_hint
  base             | "Majority out of"     | "What the votes in favor are compared with."
  proxy_use        | "Proxies"             | "Whether they count toward the quorum and the vote on this subject."
  motion_title     | "Motion"              | "What the assembly is asked to decide."
  motion_subject   | "Subject"             | "This sets the notice, the quorum and the majority that it needs."
  motion_call      | "Call"                | "A second call is for a motion that lacked its quorum on a properly noticed first call."
  in_favor         | "For"                 | tally_hint
  against          | "Against"             | tally_hint
  abstaining       | "Abstaining"          | tally_hint
}

pub type Answer = line(Text) | lines(Text) | choice(Choice)

pub data Choice { options: List<Text>, chosen: Size } where chosen < options.size

pub data Field { question: Question, answer: Answer }

pub fn line(question: Question, text: Str) -> Field { Field { question, answer: :line(text) } }

pub fn choice(question: Question, take options: List<Text>, chosen: Size) -> Field {
  Field { question, answer: :choice(Choice { options, chosen }) }
}

pub type Purpose =
  | notice
  | next_meeting
  | proxy_rules
  | subject(SubjectId)
  | new_people(is_member: Bool)
  | person(PersonId)
  | clock
  | passage(PersonId)
  | proxy(PersonId)
  | revocation(PersonId)
  | admission(PersonId)
  | motion(MotionId)
  | vote(MotionId)
  | entry(Size)

pub data Form { purpose: Purpose, title: Text, fields: List<Field>, error: Text = "" }

pub data Invalid { question: Question, message: Text }

fn left_blank(question: Question) -> Invalid {
  Invalid { question, message: "This can't be blank." }
}

fn Form.answer(self, question: Question) -> read Answer {
  position = @fields.find_where(field => field.question == question)
  @fields[position else panic("a form is read only for what it asks")].answer
}

pub fn Form.text(self, question: Question) -> Text {
  :line(typed) = @answer(question) else panic("this question is answered in one line")
  names.tidy(typed)
}

// Text from a word processor can have any of Unicode's line breaks.
fn ends_line(char: Char) -> Bool { char is '\n'..='\r' | '\u{85}' | '\u{2028}' | '\u{2029}' }

// Returns the lines that aren't blank.
pub fn Form.lines(self, question: Question) -> List<Text> {
  :lines(typed) = @answer(question) else panic("this question is answered in lines")
  rows = unicode.split_where(typed, ends_line)
  rows.map(row => names.tidy(row)).filter(row => not row.is_empty())
}

pub fn Form.required_lines(self, question: Question) -> List<Text> {
  entered = @lines(question)
  if entered.is_empty() { fail left_blank(question) }
  entered
}

pub fn Form.chosen(self, question: Question) -> Size {
  :choice(offered) = @answer(question) else panic("this question is a choice")
  offered.chosen
}

pub fn Form.required(self, question: Question) -> Text {
  typed = @text(question)
  if typed.is_empty() { fail left_blank(question) }
  typed
}

pub fn Form.parsed<T: Owned>(self, question: Question, parse: fn(Str) -> T?) -> T {
  typed = @required(question)
  parse(typed) else fail Invalid { question, message: "\"{typed}\" isn't valid here." }
}

// Returns none if the field is blank.
pub fn Form.count(self, question: Question) -> Size? {
  if @text(question).is_empty() { return none }
  some(@parsed(question, typed => Size.of(try typed.parse_digits(10))))
}
