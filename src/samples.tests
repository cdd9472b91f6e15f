// Values that several modules' tests start from.
import time { Date, TimeOfDay }
import zone { LocalTime }
import ./meeting_time { Minute }
import ./record { Entry, Motion, MotionId, Record, SubjectId }
import ./hall { Proxy }
import ./verdict { Tally }
import ./notice { Notice }
import ./roll { Person, PersonId, Roll }
import ./threshold { Threshold }

pub fn date(text: Str) -> Date { Date.parse(text) else panic("a test's date is valid") }

pub fn village_notice() -> Notice {
  Notice {
    community: "Ejido El Sabino",
    place: "Casa ejidal",
    first_called_for: none,
    posted_on: date("2027-03-04"),
    meets_on: date("2027-03-14"),
  }
}

pub const ana = PersonId(1)
pub const beto = PersonId(2)
pub const carla = PersonId(3)
pub const dario = PersonId(4)
pub const elena = PersonId(5)
pub const guest = PersonId(6)

// Five members and a guest.
pub fn villagers() -> Roll {
  Map.of_pairs([
    (ana, Person { name: "Ana", is_member: true }),
    (beto, Person { name: "Beto", is_member: true }),
    (carla, Person { name: "Carla", is_member: true }),
    (dario, Person { name: "Darío", is_member: true }),
    (elena, Person { name: "Elena", is_member: true }),
    (guest, Person { name: "Félix", is_member: false }),
  ])
}

pub fn local_time(day: Str, clock: Str) -> LocalTime {
  LocalTime { date: date(day), time: TimeOfDay.parse("{clock}:00") else panic("a valid time") }
}

pub fn minute(clock: Str) -> Minute { meeting_time.parse(clock) else panic("a valid time") }

pub const well = MotionId(1)
pub const parcels = MotionId(2)

// A meeting that hasn't begun. Its notice is long enough for the well, but not for the parcels.
pub fn village_record() -> Record {
  Record {
    ..Record.new(village_notice()),
    people: villagers(),
    motions: Map.of_pairs([
      (well, Motion { title: "Repair the well", subject: SubjectId(1), call: :first }),
      (parcels, Motion { title: "Divide the pasture", subject: SubjectId(2), call: :first }),
    ]),
  }
}

pub fn arrival(clock: Str, person: PersonId) -> Entry {
  Entry { at: minute(clock), event: :movement(:arrival(person)) }
}

// These people arrive at nine.
pub fn arrivals(people: [PersonId]) -> List<Entry> {
  people.map(person => arrival("09:00", person))
}

pub fn departure(clock: Str, person: PersonId) -> Entry {
  Entry { at: minute(clock), event: :movement(:departure(person)) }
}

pub fn proxy(clock: Str, member: PersonId, holder: PersonId) -> Entry {
  Entry { at: minute(clock), event: :movement(:proxy(Proxy { member, holder })) }
}

pub fn admission(clock: Str, person: PersonId) -> Entry {
  Entry { at: minute(clock), event: :movement(:admission(person)) }
}

pub fn vote_on(clock: Str, motion: MotionId, in_favor: Size, against: Size) -> Entry {
  Entry { at: minute(clock), event: :vote(motion, Tally { in_favor, against, abstaining: 0 }) }
}

pub fn record_of(entries: [Entry]) -> Record {
  var record = village_record()
  for entry in entries { record.add_entry(entry) }
  record
}

// Since nine o'clock, three members and Darío's proxy have made the quorum for the well.
pub fn quorate_record(later: [Entry]) -> Record {
  record_of(arrivals([ana, beto, carla, guest]) + [proxy("09:00", dario, guest)] + later)
}

// They approved the well at half past nine.
pub fn decided_record(later: [Entry] = []) -> Record {
  quorate_record([vote_on("09:30", well, 3, 1)] + later)
}

pub fn left_after_voting() -> Record { decided_record([departure("09:45", ana)]) }

// Here the quorum for the well is more than half, which is three of the five.
pub fn low_quorum_record(entries: [Entry]) -> Record {
  var record = record_of(entries)
  edit subject = record.subjects[record.motions[well].subject]
  subject.first_call.quorum = Threshold { comparison: :more_than, numerator: 1, denominator: 2 }
  record
}

// "Parcel" is a matter of land rights, and any other title is ordinary business.
pub fn meeting_on(titles: [Str], entries: [Entry]) -> Record {
  var record = Record { ..record_of(entries), motions: Map() }
  for row, title in titles {
    subject = SubjectId(if title == "Parcel" { 2 } else { 1 })
    record.motions[MotionId(row + 1)] = Motion { title, subject, call: :first }
  }

  record
}

pub const fence = MotionId(1)

// The agenda is Fence alone.
pub fn fence_meeting(entries: [Entry] = []) -> Record { meeting_on(["Fence"], entries) }

// All five members came at nine, and approved the fence.
pub fn approved_fence() -> Record {
  fence_meeting(arrivals([ana, beto, carla, dario, elena]) + [vote_on("09:00", fence, 3, 1)])
}

// Four members came, but never more than three at once, and nothing was put.
pub fn short_meeting() -> Record {
  meeting_on(
    ["Fence", "Parcel"],
    arrivals([ana, beto, carla]) + [departure("09:30", carla), arrival("09:40", dario)],
  )
}

// A and B were decided, C was miscounted, D was put after the quorum was lost, and E never was.
pub fn busy_meeting() -> Record {
  meeting_on(
    ["A", "B", "C", "D", "E"],
    arrivals([ana, beto, carla]) + [
      arrival("09:00", guest),
      proxy("09:00", dario, ana),
      vote_on("10:00", MotionId(1), 4, 0),
      vote_on("10:00", MotionId(2), 0, 4),
      vote_on("10:00", MotionId(3), 5, 0),
      departure("10:30", beto),
      vote_on("11:00", MotionId(4), 0, 0),
    ],
  )
}

// The notice was long enough, but a proxy doesn't count on this subject.
pub fn parcel_meeting() -> Record {
  var record = meeting_on(["Parcel"], arrivals([ana, beto, carla]) + [proxy("09:00", dario, ana)])
  record.notice.posted_on = date("2027-02-12")
  record
}

// Everyone came and went, and nothing was put.
pub fn idle_meeting() -> Record {
  members = [ana, beto, carla, dario, elena]
  meeting_on(["Fence", "Parcel"], arrivals(members) + members.map(id => departure("12:00", id)))
}

// As it was saved before each motion had its own call. Ana came alone, and voted for the fence.
pub const older_file = `{"notice":{"community":"Ejido El Sabino","place":"Casa ejidal",`
  + `"call":{"second":"2027-03-04"},"posted_on":"2027-03-04","meets_on":"2027-03-14"},`
  + `"proxy_rules":{"max_per_holder":1,"holder_must_be_member":false},"subjects":[`
  + `[1,{"name":"Ordinary business","first_call":{"notice":"8 to 15","quorum":"1/2 plus one"},`
  + `"second_call":{"notice":"8 to 30","quorum":"any number"},"majority":"more than 1/2",`
  + `"base":"attendance","allows_proxies":true}],`
  + `[2,{"name":"Land rights","first_call":{"notice":"at least 30","quorum":"at least 3/4"},`
  + `"second_call":{"notice":"8 to 30","quorum":"1/2 plus one"},"majority":"at least 2/3",`
  + `"base":"attendance","allows_proxies":false}]],"people":[`
  + `[1,{"name":"Ana","is_member":true}],[2,{"name":"Beto","is_member":true}],`
  + `[3,{"name":"Celia","is_member":true}],[4,{"name":"Darío","is_member":true}],`
  + `[5,{"name":"Elena","is_member":true}]],"motions":[[1,{"title":"Fence","subject":1}]],`
  + `"log":[{"at":540,"event":{"movement":{"arrival":1}}},`
  + `{"at":600,"event":{"vote":[1,{"in_favor":1,"against":0,"abstaining":0}]}}]}`
