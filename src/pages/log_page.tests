import /src/desk { Desk, clear, dialog_rows, down, escape, save }
import /src/record { Motion, MotionId, Record }
import /src/samples {
  ana, approved_fence, decided_record, departure, guest, quorate_record, vote_on, well,
}

fn left_after_voting() -> Record { decided_record([departure("09:45", ana)]) }

test "a correction that touches no vote is made at once" {
  var desk = Desk(left_after_voting())
  expect desk.screen("5e{clear}9:31\r").contains("09:31 Ana left")
}

test "a correction that changes a vote shows how, and waits for y" {
  var desk = Desk(left_after_voting())
  screen = desk.screen("5e{clear}9:29\r\r")
  expect screen.contains("Before: 09:30 Repair the well: Approved (4 of 5 entitled)")
  expect screen.contains("After: 09:30 Repair the well: No quorum (3 of 5 entitled)")
  expect desk.app.record() == left_after_voting()
  desk.press("y")
  expect desk.app.proceedings().waiting().has(well) and desk.app.form is none
}

test "correcting one of two votes that are alike waits for y too" {
  record = quorate_record([vote_on("09:30", well, 5, 0), vote_on("09:30", well, 5, 0)])
  var desk = Desk(record)
  screen = desk.screen("5e{clear}4{save}")
  expect screen.count("Before: 09:30 Repair the well: Tally too large") == 1
  expect screen.count("After: 09:30 Repair the well: Approved") == 1
  expect desk.app.record() == record
}

test "no page changes a recorded vote without asking" {
  keys = each(
    "1e\r\r{clear}2027-03-13{save}",
    "2{down}e\r\r\r\r\r{clear}4/5{save}",
    "3aZoe\r",
    "3t9:15\r{down} ",
    "4e\r \r",
    "5{down}e{clear}2{save}",
  )
  var desk = Desk(left_after_voting())
  expect desk.screen(keys).contains("Before: 09:30")
  desk.press(each("n", escape))
  expect desk.app.confirmation is none and desk.app.record() == left_after_voting()
}

test "rewording a decided motion, renaming its voter or changing its majority waits for y" {
  keys = each("4e{clear}Sell the well", "3e{clear}Zoe", "2{down}e\r\r\r\r\r{clear}2/3")
  var desk = Desk(left_after_voting())
  expect desk.screen("{keys}{save}").contains("Before: 09:30 Repair the well")
  expect desk.app.record() == left_after_voting()
}

test "the question shows a tally or a voter that changes, when the result doesn't" {
  (keys, before, after) = each(
    ("5{down}e{clear}4\r{clear}", "3 for, 1 against", "4 for, 0 against"),
    ("3/felix\re{clear}Zoe", "Darío, represented by Félix", "Darío, represented by Zoe"),
  )
  var desk = Desk(left_after_voting())
  question = desk.screen("{keys}{save}").cut_text("Before:").1 else panic("it asks")
  (was, will_be) = question.cut_text("After:")
  expect was.contains(before) and will_be?.contains(after) == true
}

test "a result that changes is in sight, however many other votes are touched" {
  var record = quorate_record([])
  record.people[guest].is_member = true
  for number in 3..20 {
    record.motions[MotionId(number)] = Motion { ..record.motions[well], title: "Parcel {number}" }
    record.add_entry(vote_on("09:10", MotionId(number), 5, 0))
  }

  record.log.append([departure("09:20", ana), vote_on("09:30", well, 4, 0)])
  var desk = Desk(record)
  expect desk.screen("3aZoe\r").contains("After: 09:30 Repair the well: No quorum")
}

test "the question gives three details on each side, and counts the rest" {
  var desk = Desk.at_nine(approved_fence())
  screen = desk.screen("2{down}e{clear}Other\r\r{clear}2/3\r\r\r{clear}2/3{save}")
  lines = dialog_rows(screen).map(row => row.trim())
  for brief in [
    "Before: 09:00 Fence: Approved (5 of 5 entitled)",
    "After: 09:00 Fence: Rejected (5 of 5 entitled)",
  ] {
    at = lines.find(brief) else panic("the question has this line")
    expect lines[at + 1..at + 4].all(line => line.starts_with("- "))
    expect lines[at + 4] == "- and 1 more"
  }
}
