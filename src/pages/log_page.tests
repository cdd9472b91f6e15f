import /src/desk { Desk, clear, save }
import /src/samples { left_after_voting, quorate_record, vote_on, well }

test "a correction that touches no vote is made at once" {
  var desk = Desk(left_after_voting())
  expect desk.screen("5e{clear}9:31\r").contains("09:31 Ana left")
}

test "a correction that changes a vote shows how, and waits for y" {
  var desk = Desk(left_after_voting())
  screen = desk.screen("5e{clear}9:29\r\r")
  expect screen.contains("Before: 09:30 Repair the well: Approved (4 of 5 entitled)")
  expect screen.contains("After: 09:30 Repair the well: No quorum (3 of 5 entitled)")
  expect desk.app.record() == left_after_voting()
  desk.press("y")
  expect desk.app.proceedings().waiting().has(well) and desk.app.form is none
}

test "correcting one of two votes that are alike waits for y too" {
  record = quorate_record([vote_on("09:30", well, 5, 0), vote_on("09:30", well, 5, 0)])
  var desk = Desk(record)
  screen = desk.screen("5e{clear}4{save}")
  expect screen.count("Before: 09:30 Repair the well: Tally too large") == 1
  expect screen.count("After: 09:30 Repair the well: Approved") == 1
  expect desk.app.record() == record
}
