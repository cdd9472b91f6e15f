// Admitting a guest, from the keys that the secretary types to the minutes and the next record.
import json
import random
import ./desk { Desk, clear, dialog_text, down, escape, save }
import ./minutes
import ./proceedings { Proceedings }
import ./random_meetings { random_meeting }
import ./record { Record }
import ./recount
import ./roll { Person, PersonId }
import ./samples {
  admission, ana, arrivals, beto, carla, dario, departure, fence, fence_meeting, guest, proxy,
  vote_on,
}
import ./storage
import ./waiting

const find_felix = "3/felix\r"
const admit_felix = "{find_felix}m{clear}9:10\r"

test "a guest who's admitted makes the quorum, votes and is in the minutes" {
  var desk = Desk(fence_meeting(arrivals([ana, beto, carla, guest])))
  expect desk.screen("4").contains("No quorum: 3 could vote, and this subject needs 4.")
  expect desk.screen(admit_felix).contains("Attendance: 4 of 6 members")
  expect desk.standing_of("Félix") == "Present"
  expect desk.screen("4").contains("Ready for a vote.")
  expect desk.screen("v3\r1{save}").contains("Approved")
  expect desk.screen("5").contains("09:10 Félix was admitted as a member")

  draft = desk.minutes()
  expect draft.contains("1. Fence, at 10:00\n   Ana\n   Beto\n   Carla\n   Félix\n")
  expect draft.contains("\n09:10 Félix was admitted as a member\n")
  expect draft.contains("\nMembers on the roll: 6 (1 admitted at this meeting)\n")

  reopened = Proceedings(json.decode_saved<Record>(storage.encode(desk.app.record())))
  expect minutes.text(reopened) == draft
}

test "an admission can be corrected, deleted and brought back" {
  var desk = Desk(fence_meeting(arrivals([ana, beto, carla, guest])))
  desk.press("{admit_felix}5e{clear}9:20\r")
  expect desk.minutes().contains("09:20 Félix was admitted")
    and not desk.minutes().contains("09:10")

  expect desk.screen("dy3").contains("Attendance: 3 of 5 members")
  expect desk.standing_of("Félix") == "Guest, present"
  expect desk.minutes().contains("\nMembers on the roll: 5\n")

  expect desk.screen("u").contains("Attendance: 4 of 6 members")
  expect desk.standing_of("Félix") == "Present"
}

test "someone who's admitted in their absence is absent, and can give a proxy" {
  var desk = Desk(fence_meeting(arrivals([ana, beto, carla])))
  expect desk.screen(admit_felix).contains("Attendance: 3 of 6 members")
  expect desk.standing_of("Félix") == "Absent"
  expect desk.screen("{find_felix}pAna\r{clear}9:20\r")
    .contains("Attendance: 4 of 6 members (3 in person, 1 by proxy)")
}

test "someone who's admitted can hold a proxy that only a member may" {
  var record = fence_meeting(arrivals([guest]))
  record.proxy_rules.holder_must_be_member = true
  var desk = Desk(record)
  expect desk.screen("{admit_felix}/dario\rpFélix\r{clear}9:20\r")
    .contains("Attendance: 2 of 6 members (1 in person, 1 by proxy)")
}

test "m is only for a guest, and a time that's refused admits nobody" {
  var desk = Desk(fence_meeting())
  expect not desk.screen("3m").contains("m admit") and desk.app.form is none
  expect desk.screen(down.repeat(5)).contains("\nspace in/out  m admit  e edit")

  expect dialog_text(desk.screen("m")).contains("Time 10:00")
  expect desk.screen("{clear}25:99\r").contains(`"25:99" isn't valid here.`)
  desk.press(escape)
  expect desk.standing_of("Félix") == "Guest, away" and desk.app.record() == fence_meeting()

  desk.press("{admit_felix}m")
  expect desk.app.form is none and desk.app.record().log == [admission("09:10", guest)]
}

test "the next meeting has the new member, and no trace of the admission" {
  var record = fence_meeting()
  record.people[PersonId(7)] = Person { name: "Gloria", is_member: false }
  var desk = Desk(record)
  desk.press("{admit_felix}1n\r2027-03-14\r2027-03-24\r")
  next = desk.next_record()
  expect next.people.values()
    == ["Ana", "Beto", "Carla", "Darío", "Elena", "Félix"].map(name => Person {
      name,
      is_member: true,
    })

  expect next.log.is_empty()
  expect minutes.text(Proceedings(next)).contains("\nMembers on the roll: 6\n")
}

test "at an earlier time he's still a guest, and can't be admitted again" {
  var desk = Desk(fence_meeting(arrivals([guest]) + [admission("09:10", guest)]))
  expect desk.screen("t9:05\r{find_felix}m").contains("Attendance: 0 of 5 members")
  expect desk.app.form is none and desk.standing_of("Félix") == "Guest, present"
}

test "an admission after a vote leaves it alone, and one before it waits for y" {
  var desk =
    Desk(fence_meeting(arrivals([ana, beto, carla, guest]) + [vote_on("09:30", fence, 4, 0)]))
  before = copy desk.app.proceedings().votes
  desk.press("{find_felix}m{clear}{each("9:30", "9:40")}\r")
  expect desk.app.record().admitted_at(guest) is not none and desk.app.proceedings().votes == before

  question = desk.screen("5e{clear}9:10\r")
  expect question.contains("Before: 09:30 Fence: No quorum (3 of 5 entitled)")
  expect question.contains("After: 09:30 Fence: Approved (4 of 6 entitled)")
  expect desk.app.proceedings().votes == before
}

test "an admission can't be deleted or moved while a proxy depends on it" {
  record = fence_meeting([admission("09:10", guest), proxy("09:20", guest, dario)])
  var desk = Desk(record)
  expect desk.screen("5{down}{each("d", "e{clear}9:30\r")}")
    .contains("At 09:20, Félix isn't a member")
  expect desk.app.record() == record
}

test "e corrects a new member's name, and can't make him a member twice" {
  var desk = Desk(fence_meeting([admission("09:10", guest)]))
  expect desk.screen("{find_felix}e").contains("Guest until admitted at 09:10")
  desk.press(" Paz{save}")
  expect desk.minutes().contains("09:10 Félix Paz was admitted as a member")

  before = copy desk.app.record()
  expect desk.screen("e\r {save}").contains("At 09:10, Félix Paz is already a member")
  desk.press(escape)
  expect desk.screen("d").contains("can't be removed while") and desk.app.record() == before
}

test "correcting a guest to Member isn't an admission" {
  var desk = Desk(fence_meeting())
  desk.press("{find_felix}e\r {save}")
  expect desk.minutes().contains("\nMembers on the roll: 6\n") and desk.app.record().log.is_empty()
}

// Nobody loses a result, or gets an easier call, because of who was admitted once it was all over.
test "admitting every guest at the close changes no vote, and no waiting motion's next call" {
  var rng = random.new(12), admitted = 0
  for _ in 0..400 {
    before = Proceedings(random_meeting(edit rng))
    var record = copy before.record
    for id, person in before.record.people {
      if person.is_member or record.admitted_at(id) is not none { continue }
      record.add_entry(admission("23:00", id))

      // Someone who's still there could make a quorum that had been lacking.
      if recount.is_there(record.log, id) { record.add_entry(departure("22:00", id)) }
      admitted += 1
    }

    after = Proceedings(record)
    expect after.votes == before.votes
    expect waiting.matters(after).map(matter => (matter.motion, matter.next_call))
      == waiting.matters(before).map(matter => (matter.motion, matter.next_call))
  }

  expect admitted > 100
}
