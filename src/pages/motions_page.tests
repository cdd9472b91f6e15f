import /src/desk { Desk, clear, escape, save }
import /src/samples {
  ana, arrival, beto, celia, dario, departure, guest, minute, proxy, quorate_record, record_of,
  vote_on, well,
}

test "a motion is added under the subject that's chosen, and becomes the selected one" {
  var desk = Desk(record_of([]))
  expect desk.screen("4aLease the quarry\r \r").contains("3. Lease the quarry (Land rights)")
  expect desk.screen("e road{save}").contains("3. Lease the quarry road (Land rights)")
  expect desk.screen("v").contains("Vote on Lease the quarry road")
}

test "the agenda says which motions could be decided now" {
  var empty = Desk(record_of([])), full = Desk(quorate_record([]))
  expect empty.screen("4").contains("Must wait. No quorum: 0 could vote, and this subject needs 4.")
  expect full.screen("4").contains("Ready for a vote.")
  expect full.screen().contains("Must wait. Improper notice")
}

test "a tally that's too large is flagged as it's typed, and a recount decides the motion" {
  var desk = Desk(quorate_record([]))
  expect desk.screen("4v").contains("Entitled at 10:00: 4 of 5 members")
  expect desk.screen("3\r2").contains("Tally too large: 5 were counted but only 4 could vote")
  desk.press(save)
  expect desk.app.proceedings.waiting().has(well)
  expect desk.screen("v3\r\r1\r\r").contains("Approved: 3 voted for it, and it needed 3")
  expect desk.app.proceedings.votes[1].tally == Tally { in_favor: 3, against: 0, abstaining: 1 }
  expect desk.screen("v").contains("has been decided") and desk.app.form is none
}

test "a vote that's entered late is judged by who was there at its time" {
  var desk = Desk(quorate_record([departure("09:45", guest)]))
  expect desk.screen("4v3\r1\r\r{clear}9:44\r").contains("Approved")
  expect desk.screen("w").contains("Darío, represented by Gil")
  expect not desk.screen(escape).contains("Darío")
}

test "a clock that's held moves up to a later vote, so the next entries follow it" {
  var desk = Desk(quorate_record([]))
  desk.press("4t9:30\rv4\r\r\r{clear}11:00\r3 ")
  expect desk.app.record()
    == quorate_record([vote_on("11:00", well, 4, 0), departure("11:00", ana)])
}

test "a count has to be a whole number" {
  var desk = Desk(quorate_record([]))
  count = each("-1", "1.5", "three", "99999999999999999999")
  expect desk.screen("4v{count}{save}").contains("isn't valid here")
}
