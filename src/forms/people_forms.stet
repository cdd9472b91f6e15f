// The forms that put people on the roll and correct them.
import /src/form { Field, Form, Invalid, Question, choice, line }
import /src/meeting_time { Minute }
import /src/names
import /src/record { Record, next_id }
import /src/roll { Person, PersonId }

// It's their standing when the meeting began. An admission is corrected on the Log page.
fn membership(is_member: Bool, admitted_at: Minute?) -> Field {
  guest = if admitted_at is some(at) { "Guest until admitted at {at.label()}" } else { "Guest" }
  choice(:membership, ["Member", guest], if is_member { 0 } else { 1 })
}

fn read_membership(form: Form) -> Bool { form.chosen(:membership) == 0 }

fn name_taken(question: Question, name: Str) -> Invalid {
  Invalid {
    question,
    message: "{name} is already listed. Tell namesakes apart by a certificate number or a nickname.",
  }
}

pub fn open_new(is_member: Bool) -> Form {
  Form {
    purpose: :new_people(is_member),
    title: if is_member { "New members" } else { "New guests, who have no vote of their own" },
    fields: [Field { question: :names, answer: :lines("") }],
  }
}

// Returns the names that were added.
pub fn apply_new(form: Form, is_member: Bool, edit record: Record) -> List<Text> {
  var taken = Set.of(record.people.map((_, person) => names.key(person.name)))
  first_id = next_id(record.people.map((id, _) => Int(id)))
  added = form.required_lines(:names)
  for position, name in added {
    if not taken.add(names.key(name)) { fail name_taken(:names, name) }
    record.people[PersonId(first_id + position)] = Person { name, is_member }
  }

  added
}

// A roll is entered one name after another, so that form opens again once it's saved. No other
// does.
pub fn next_form(saved: Form) -> Form? {
  :new_people(is_member) = saved.purpose else return none
  open_new(is_member)
}

// What to ask before a form is closed, if that would drop any names.
pub fn closing_warning(form: Form) -> Text? {
  if form.purpose is not :new_people(_) { return none }
  count = form.lines(:names).size
  if count == 0 { return none }
  "{count.with_noun("name hasn't", "names haven't")} been added. Close the form anyway?"
}

pub fn open(record: Record, id: PersonId) -> Form {
  person = record.people[id]
  Form {
    purpose: :person(id),
    title: "Correction to {person.name}",
    fields: [line(:person_name, person.name), membership(person.is_member, record.admitted_at(id))],
  }
}

pub fn apply(form: Form, id: PersonId, edit record: Record) {
  name = form.required(:person_name)
  if roll.named(record.people, name) is some(other) and other != id {
    fail name_taken(:person_name, name)
  }

  record.people[id] = Person { name, is_member: read_membership(form) }
}
