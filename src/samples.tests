// Values that several modules' tests start from.
import time { Date, TimeOfDay }
import zone { LocalTime }
import ./meeting_time { Minute }
import ./record { Entry, Motion, MotionId, Record, SubjectId }
import ./hall { Proxy }
import ./verdict { Tally }
import ./notice { Notice }
import ./roll { Person, PersonId, Roll }
import ./threshold { Threshold }

pub fn date(text: Str) -> Date { Date.parse(text) else panic("a test's date is valid") }

pub fn first_call() -> Notice {
  Notice {
    community: "Ejido El Sabino",
    place: "Casa ejidal",
    call: :first,
    posted_on: date("2027-03-04"),
    meets_on: date("2027-03-14"),
  }
}

pub const ana = PersonId(1)
pub const beto = PersonId(2)
pub const celia = PersonId(3)
pub const dario = PersonId(4)
pub const elena = PersonId(5)
pub const guest = PersonId(6)

// Five members and a guest.
pub fn villagers() -> Roll {
  Map.of_pairs([
    (ana, Person { name: "Ana", is_member: true }),
    (beto, Person { name: "Beto", is_member: true }),
    (celia, Person { name: "Celia", is_member: true }),
    (dario, Person { name: "Darío", is_member: true }),
    (elena, Person { name: "Elena", is_member: true }),
    (guest, Person { name: "Gil", is_member: false }),
  ])
}

pub fn local_time(day: Str, clock: Str) -> LocalTime {
  LocalTime { date: date(day), time: TimeOfDay.parse("{clock}:00") else panic("a valid time") }
}

pub fn minute(clock: Str) -> Minute { meeting_time.parse(clock) else panic("a valid time") }

pub const well = MotionId(1)
pub const parcels = MotionId(2)

// A meeting that hasn't begun. Its notice is long enough for the well, but not for the parcels.
pub fn village_record() -> Record {
  Record {
    ..Record.new(first_call()),
    people: villagers(),
    motions: Map.of_pairs([
      (well, Motion { title: "Repair the well", subject: SubjectId(1) }),
      (parcels, Motion { title: "Divide the pasture", subject: SubjectId(2) }),
    ]),
  }
}

pub fn arrival(clock: Str, person: PersonId) -> Entry {
  Entry { at: minute(clock), event: :movement(:arrival(person)) }
}

pub fn departure(clock: Str, person: PersonId) -> Entry {
  Entry { at: minute(clock), event: :movement(:departure(person)) }
}

pub fn proxy(clock: Str, member: PersonId, holder: PersonId) -> Entry {
  Entry { at: minute(clock), event: :movement(:proxy(Proxy { member, holder })) }
}

pub fn vote_on(clock: Str, motion: MotionId, in_favor: Size, against: Size) -> Entry {
  Entry { at: minute(clock), event: :vote(motion, Tally { in_favor, against, abstaining: 0 }) }
}

pub fn record_of(entries: [Entry]) -> Record {
  var record = village_record()
  for entry in entries { record.add_entry(entry) }
  record
}

// Since nine o'clock, three members and Darío's proxy have made the quorum for the well.
pub fn quorate_record(later: [Entry]) -> Record {
  opening = [ana, beto, celia, guest].map(person => arrival("09:00", person))
  record_of(opening + [proxy("09:00", dario, guest)] + later)
}

// Here the quorum for the well is more than half, which is three of the five.
pub fn low_quorum_record(entries: [Entry]) -> Record {
  var record = record_of(entries)
  edit subject = record.subjects[record.motions[well].subject]
  subject.first_call.quorum = Threshold { comparison: :more_than, numerator: 1, denominator: 2 }
  record
}
