import /src/desk { Desk, clear, dialog_text, down, escape, save, up }
import /src/samples { ana, arrival, date, first_call, record_of, village_record, vote_on, well }

test "a new record asks for its notice, and says which subjects that's enough for" {
  var desk = Desk(none)
  screen = desk.screen("Ejido El Sabino\rCasa ejidal\r2027-03-04\r\r\r")
  expect desk.app.record().notice == first_call()
  expect screen.contains("Ordinary business    Can be decided: it needs 8 to 15 days")
  expect screen.contains("Land rights          Must wait: it needs at least 30 days")
}

test "the date of a first meeting makes this a second call, but eases no motion's rules" {
  var desk = Desk(village_record())
  screen = desk.screen("e{down.repeat(9)}{up}\r2027-03-01\r")
  expect desk.app.record().notice.first_called_for == date("2027-03-01")
  expect desk.app.record().motions == village_record().motions
  (on_first, some(on_second)) = screen.cut_text("On second call") else panic("it has both calls")
  expect on_first.contains("Land rights          Must wait: it needs at least 30 days")
  expect on_second.contains("Land rights          Can be decided")
}

test "without that date every motion is on first call, and stays there if it's entered again" {
  var record = record_of([arrival("09:00", ana), vote_on("09:30", well, 1, 0)])
  record.notice.first_called_for = date("2027-03-01")
  record.motions[well].call = :second
  var desk = Desk(record)
  expect desk.screen("e{down.repeat(4)}{clear}\r")
    .contains("After: 09:30 Repair the well: No quorum")
  desk.press("ye{down.repeat(4)}2027-03-01\r")
  expect desk.app.record().notice == record.notice
  expect desk.app.record().motions[well].call == :first
  desk.press("uu")
  expect desk.app.record() == record
}

test "a date that doesn't exist gets the cursor, to be corrected" {
  var desk = Desk(none)
  expect desk.screen("Sabino\r\r2027-02-30\r\r\r").contains(`"2027-02-30" isn't valid`)
  desk.press("{clear}2027-02-28{save}")
  expect desk.app.record().notice.posted_on == date("2027-02-28")
}

test "a notice posted after the meeting is refused, and Esc leaves the record alone" {
  var desk = Desk(village_record())
  expect desk.screen("e\r\r{clear}2027-04-01{save}").contains("can't be posted after")
  desk.press(escape)
  expect desk.app.form is none and desk.app.record() == village_record()
}

test "the next meeting can't be called until this one's notice has been entered" {
  var desk = Desk(none)
  desk.press(escape)
  expect desk.screen("n").contains("Enter this meeting's notice first") and desk.app.form is none
}

test "the next meeting's form offers this place, and refuses dates that are out of order" {
  (posted_on, refusal) = each(
    ("2027-03-13", "can't be posted before the day of this meeting"),
    ("2027-04-14", "can't be posted after the meeting"),
    ("", "This can't be blank."),
  )
  var desk = Desk(samples.short_meeting())
  expect dialog_text(desk.screen("n\r{posted_on}\r2027-04-13\r")).contains(refusal)
  expect desk.app.next_record is none

  desk.press("{clear}2027-03-14{save}")
  expect desk.app.next_record?.notice.place == "Casa ejidal"
  expect desk.app.record() == samples.short_meeting() and desk.app.revision == 0
}

test "n answers a question about a change, and doesn't call a meeting as well" {
  var desk = Desk(samples.busy_meeting())
  expect desk.screen("e\r\r{clear}2027-03-13{save}").contains("Are you sure?")
  desk.press("n")
  expect desk.app.pending is none and desk.app.form?.purpose == :notice
}
