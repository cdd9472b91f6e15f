// Deleting and undoing, on any page.
import random
import ./desk { Desk, down, save }
import ./random_meetings { random_meeting }
import ./samples {
  arrival, decided_record, departure, elena, fence_meeting, parcels, record_of, village_record,
  well,
}

test "a person, a motion and then its subject are removed, each after y" {
  var desk = Desk(decided_record())
  expect desk.screen("3/elena\rd").contains("Remove Elena?")
  expect desk.app.record() == decided_record()
  desk.press("y4{down}dy2{down}{down}dy")
  record = desk.app.record()
  expect not record.people.has(elena) and not record.motions.has(parcels)
  expect record.subjects.size == 1
}

test "what the record still refers to can't be removed" {
  var desk = Desk(decided_record())
  expect desk.screen(each("2{down}d", "3d", "4d")).contains("can't be removed while")
  desk.press("y")
  expect desk.app.record() == decided_record()
}

test "an arrival can't be removed while a departure follows it" {
  record = record_of([arrival("09:00", elena), departure("09:30", elena)])
  var desk = Desk(record)
  expect desk.screen("5{down}d").contains("At 09:30, Elena can't leave")
  desk.press("y")
  expect desk.app.record() == record
}

test "removing a vote reopens its motion" {
  var desk = Desk(decided_record())
  expect desk.screen("5d").contains("Before: 09:30 Repair the well: Approved")
  expect desk.screen("y4").contains("Ready for a vote.")
}

test "with no subjects left, a motion can't be added" {
  var desk = Desk(village_record())
  expect desk.screen("4dydy2{down}dydy4a").contains("A motion needs a subject.")
}

test "u takes back changes one at a time, and each has to be saved" {
  var desk = Desk(village_record())
  expect desk.screen("3 {down} u").contains("Undone: 10:00 Beto arrived.")
  expect desk.screen("uu").contains("nothing to undo")
  expect desk.app.record() == village_record() and desk.app.document.revision == 4
}

test "undo goes back 20 changes, and no further" {
  var desk = Desk(village_record())
  desk.press("3{" ".repeat(21)}{"u".repeat(20)}")
  expect desk.app.record().log.size == 1
  expect desk.screen("u").contains("nothing to undo")
}

test "a form that's saved as it opened uses a step of undo" {
  var desk = Desk.at_nine(fence_meeting())
  expect desk.screen("3 e{save}u").contains("Undone: Correction to Ana: recorded.")
  expect desk.standing_of("Ana") == "Present"
}

test "saving any form as it opened leaves the minutes as they were" {
  var rng = random.new(4)
  for _ in 0..20 {
    var desk = Desk(random_meeting(edit rng))
    before = desk.minutes()
    for page in ["1", "2", "3", "4", "5"] {
      desk.press("{page}{down.repeat(rng.below(8))}e{save}")
      expect desk.app.form is none and desk.app.confirmation is none
      expect desk.minutes() == before
    }
  }
}
