import random
import /src/desk { Desk, clear, dialog_text, down, escape, save, up }
import /src/notice { Period }
import /src/random_meetings { random_meeting }
import /src/record { Motion }
import /src/recount
import /src/samples { ana, arrival, date, record_of, village_notice, village_record, vote_on, well }

test "a new record asks for its notice, and says which subjects that's enough for" {
  var desk = Desk(none)
  screen = desk.screen("Ejido El Sabino\rCasa ejidal\r2027-03-04\r\r\r")
  expect desk.app.record().notice == village_notice()
  expect screen.contains("Ordinary business    Can be decided: it needs 8 to 15 days")
  expect screen.contains("Land rights          Must wait: it needs at least 30 days")
}

test "the date of a first meeting makes this a second call, but eases no motion's rules" {
  var desk = Desk(village_record())
  screen = desk.screen("e{down.repeat(9)}{up}\r2027-03-01\r")
  expect desk.app.record().notice.first_called_for == date("2027-03-01")
  expect desk.app.record().motions == village_record().motions
  (on_first, some(on_second)) = screen.cut_text("On second call") else panic("it has both calls")
  expect on_first.contains("Land rights          Must wait: it needs at least 30 days")
  expect on_second.contains("Land rights          Can be decided")
}

test "without that date every motion is on first call, and stays there if it's entered again" {
  var record = record_of([arrival("09:00", ana), vote_on("09:30", well, 1, 0)])
  record.notice.first_called_for = date("2027-03-01")
  record.motions[well].call = :second
  var desk = Desk(record)
  expect desk.screen("e{down.repeat(4)}{clear}\r")
    .contains("After: 09:30 Repair the well: No quorum")
  desk.press("ye{down.repeat(4)}2027-03-01\r")
  expect desk.app.record().notice == record.notice
  expect desk.app.record().motions[well].call == :first
  desk.press("uu")
  expect desk.app.record() == record
}

test "a date that doesn't exist gets the cursor, to be corrected" {
  var desk = Desk(none)
  expect desk.screen("Sabino\r\r2027-02-30\r\r\r").contains(`"2027-02-30" isn't valid`)
  desk.press("{clear}2027-02-28{save}")
  expect desk.app.record().notice.posted_on == date("2027-02-28")
}

test "a notice posted after the meeting is refused, and Esc leaves the record alone" {
  var desk = Desk(village_record())
  expect desk.screen("e\r\r{clear}2027-04-01{save}").contains("can't be posted after")
  desk.press(escape)
  expect desk.app.form is none and desk.app.record() == village_record()
}

test "n and w are refused until the notice has been entered" {
  var desk = Desk(none)
  desk.press(escape)
  expect desk.screen(each("n", "w")).contains("Enter this meeting's notice first")
  expect desk.app.form is none and desk.app.write_request is none
}

test "the next meeting's form offers this place, and refuses dates that are out of order" {
  (posted_on, refusal) = each(
    ("2027-03-13", "can't be posted before the day of this meeting"),
    ("2027-04-14", "can't be posted after the meeting"),
    ("", "This can't be blank."),
  )
  var desk = Desk(samples.short_meeting())
  expect dialog_text(desk.screen("n\r{posted_on}\r2027-04-13\r")).contains(refusal)
  expect desk.app.write_request is none

  desk.press("{clear}2027-03-14{save}")
  expect desk.next_record().notice.place == "Casa ejidal"
  expect desk.app.record() == samples.short_meeting() and desk.app.document.revision == 0
}

test "n answers a question about a change, and doesn't call a meeting as well" {
  var desk = Desk(samples.busy_meeting())
  expect desk.screen("e\r\r{clear}2027-03-13{save}").contains("Are you sure?")
  desk.press("n")
  expect desk.app.confirmation is none and desk.app.form?.purpose == :notice
}

test "once the date posted is typed, the form gives the dates that suit, and names what doesn't" {
  var desk = Desk(samples.short_meeting())
  expect not dialog_text(desk.screen("n\r2027-03-1")).contains("suit")
  suggested = dialog_text(desk.screen("4\r"))
  expect suggested.contains("Only 2027-04-13 suits every waiting motion.")
  expect not suggested.contains("improper")

  warned = dialog_text(desk.screen("2027-03-28"))
  expect warned.contains(`improper for "Parcel" (needs at least 30 days).`)
  expect not warned.contains("Fence")
  expect not dialog_text(desk.screen("{clear}2027-04-13")).contains("improper")
}

fn advice_after(record: Record) -> Text {
  var desk = Desk(record)
  dialog_text(desk.screen("n\r2027-03-14"))
}

test "the dates that suit can be a range, have no end, or be any" {
  expect advice_after(samples.busy_meeting()).contains("from 2027-03-22 to 2027-03-29 suit")
  expect advice_after(samples.meeting_on(["Parcel"], [])).contains("from 2027-04-13 onward suit")
  expect advice_after(samples.meeting_on([], [])).contains("Nothing is waiting")
}

test "a period that runs past the end of the calendar has no last date, or none at all" {
  (period, advice) = each(
    (Period { min_days: 11, max_days: 1 << 56 }, "from 2027-03-25 onward suit"),
    (Period { min_days: 1 << 56 }, "No meeting date suits"),
  )
  var record = samples.fence_meeting()
  record.subjects[record.motions[samples.fence].subject].first_call.notice = period
  expect advice_after(record).contains(advice)
}

test "if no date suits every motion, the form says so and still saves" {
  var desk = Desk(samples.idle_meeting())
  expect desk.screen("n\r2027-03-14\r").contains("No meeting date suits every waiting motion.")
  desk.press("2027-03-24\r")
  next = desk.next_record()
  expect next.notice.first_called_for is none and next.motions == samples.idle_meeting().motions
}

test "the form names just the motions that a separate count finds improperly noticed" {
  var rng = random.new(12), named = 0
  for _ in 0..100 {
    held = random_meeting(edit rng)
    meets_on = date("2027-03-{rng.between(21, 26)}")
    var desk = Desk(held)
    form = dialog_text(desk.screen("n\r2027-03-14\r{meets_on}"))

    var next = Record { ..held, log: [] }
    (next.notice.posted_on, next.notice.meets_on) = (date("2027-03-14"), meets_on)
    for id, motion in held.motions {
      next.motions[id] = Motion { ..motion, call: recount.next_call(held, id) }
      is_improper = recount.reason(next, id).contains("Improper notice")
      expect form.contains(motion.title) == (is_improper and not recount.is_settled(held, id))
      if form.contains(motion.title) { named += 1 }
    }
  }

  expect 30 < named < 200
}

test "a long list of motions doesn't hide why the form is still open, and can be scrolled" {
  titles: List<Text> = List.filled_by(60, row => "Motion {row + 1}")
  var desk = Desk(samples.meeting_on(titles.map(title => title[..]), []))
  desk.press("n\r2027-03-14\r2027-03-15")
  if edit desk.app.form is some(form) { form.error = "The disk is full." }
  expect desk.screen().contains("The disk is full.")
  expect desk.screen("\x1b[6~".repeat(3)).contains(`"Motion 60"`)
}
