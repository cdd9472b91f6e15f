// The forms for an arrival or a departure, for giving and revoking a proxy, and for admitting a
// guest.
import /src/form { Form, Invalid, line }
import /src/hall { Proxy }
import /src/meeting_time { Minute }
import /src/record { Entry }
import /src/roll { PersonId, Roll }
import ./time_forms { read_time, time_field }

// Asks for the time of an arrival or a departure, when the computer's clock can't give it.
pub fn open_passage(person: PersonId) -> Form {
  Form {
    purpose: :passage(person),
    title: "The meeting isn't today. When did this happen?",
    fields: [time_field(none)],
  }
}

pub fn open_proxy(people: Roll, member: PersonId, at: Minute) -> Form {
  Form {
    purpose: :proxy(member),
    title: "Proxy given by {people[member].name}",
    fields: [line(:holder, ""), time_field(at)],
  }
}

pub fn read_proxy(form: Form, people: Roll, member: PersonId) -> Entry {
  holder = read_holder(form, people)
  Entry { at: read_time(form), event: :movement(:proxy(Proxy { member, holder })) }
}

// A whole name wins over the longer ones that contain it.
pub fn read_holder(form: Form, people: Roll) -> PersonId {
  typed = form.required(:holder)
  if roll.named(people, typed) is some(holder) { return holder }
  found = roll.search(people, typed)
  if found is [holder] { return holder }
  if found.is_empty() {
    fail Invalid { question: :holder, message: "Nobody has that name. List a guest first, with g." }
  }

  examples = found.first_items(3).map(id => people[id].name).join("; ")
  fail Invalid { question: :holder, message: "{found.size} names match, such as {examples}." }
}

pub fn open_revocation(people: Roll, member: PersonId, at: Minute) -> Form {
  Form {
    purpose: :revocation(member),
    title: "Proxy revoked by {people[member].name}",
    fields: [time_field(at)],
  }
}

pub fn read_revocation(form: Form, member: PersonId) -> Entry {
  Entry { at: read_time(form), event: :movement(:revocation(member)) }
}

pub fn open_admission(people: Roll, guest: PersonId, at: Minute) -> Form {
  Form {
    purpose: :admission(guest),
    title: "Admission of {people[guest].name} as a member",
    fields: [time_field(at)],
  }
}

pub fn read_admission(form: Form, guest: PersonId) -> Entry {
  Entry { at: read_time(form), event: :movement(:admission(guest)) }
}
