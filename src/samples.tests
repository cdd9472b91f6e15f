// Values that several modules' tests start from.
import time { Date }
import ./notice { Notice }
import ./roll { Person, PersonId, Roll }

pub fn date(text: Str) -> Date { Date.parse(text) else panic("a test's date is valid") }

pub fn first_call() -> Notice {
  Notice {
    community: "Ejido El Sabino",
    place: "Casa ejidal",
    call: :first,
    posted_on: date("2027-03-04"),
    meets_on: date("2027-03-14"),
  }
}

pub const ana = PersonId(1)
pub const beto = PersonId(2)
pub const celia = PersonId(3)
pub const dario = PersonId(4)
pub const elena = PersonId(5)
pub const guest = PersonId(6)

// Five members and a guest.
pub fn villagers() -> Roll {
  Map.of_pairs([
    (ana, Person { name: "Ana", is_member: true }),
    (beto, Person { name: "Beto", is_member: true }),
    (celia, Person { name: "Celia", is_member: true }),
    (dario, Person { name: "Darío", is_member: true }),
    (elena, Person { name: "Elena", is_member: true }),
    (guest, Person { name: "Gil", is_member: false }),
  ])
}
