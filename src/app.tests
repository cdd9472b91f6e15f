import ./desk { Desk, down }
import ./samples { elena, parcels, quorate_record, village_record, vote_on, well }

fn decided_record() -> Record { quorate_record([vote_on("09:30", well, 3, 1)]) }

test "a person, a motion and then its subject are removed, each after y" {
  var desk = Desk(decided_record())
  expect desk.screen("3/elena\rd").contains("Remove Elena?")
  expect desk.app.record() == decided_record()
  desk.press("y4{down}dy2{down}{down}dy")
  record = desk.app.record()
  expect not record.people.has(elena) and not record.motions.has(parcels)
  expect record.subjects.size == 1
}

test "what the record still refers to can't be removed" {
  var desk = Desk(decided_record())
  expect desk.screen(each("2{down}d", "3d", "4d")).contains("can't be removed while")
  desk.press("y")
  expect desk.app.record() == decided_record()
}

test "removing a vote reopens its motion" {
  var desk = Desk(decided_record())
  expect desk.screen("5d").contains("Before: 09:30 Repair the well: Approved")
  expect desk.screen("y4").contains("Ready for a vote.")
}

test "with no subjects left, a motion can't be added" {
  var desk = Desk(village_record())
  expect desk.screen("4dydy2{down}dydy4a").contains("A motion needs a subject.")
}

test "u takes back changes one at a time, and each has to be saved" {
  var desk = Desk(village_record())
  expect desk.screen("3 {down} u").contains("Undone: 10:00 Beto arrived.")
  expect desk.screen("uu").contains("nothing to undo")
  expect desk.app.record() == village_record() and desk.app.revision == 4
}
