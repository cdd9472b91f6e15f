import random
import /src/desk { Desk, clear, dialog_rows, dialog_text, down, escape, save }
import /src/meeting_time { Minute }
import /src/random_meetings { list_items, random_meeting, random_tally, wordy_meeting }
import /src/record { Entry }
import /src/recount
import /src/samples {
  ana, arrival, beto, celia, dario, departure, guest, minute, proxy, quorate_record, record_of,
  vote_on, well,
}

test "a motion is added under the subject that's chosen, and becomes the selected one" {
  var desk = Desk(record_of([]))
  expect desk.screen("4aLease the quarry\r \r").contains("3. Lease the quarry (Land rights)")
  expect desk.screen("e road{save}").contains("3. Lease the quarry road (Land rights)")
  expect desk.screen("v").contains("Vote on Lease the quarry road")
}

test "the agenda says which motions could be decided now" {
  var empty = Desk(record_of([])), full = Desk(quorate_record([]))
  expect empty.screen("4").contains("Must wait. No quorum: 0 could vote, and this subject needs 4.")
  expect full.screen("4").contains("Ready for a vote.")
  expect full.screen().contains("Must wait. Improper notice")
}

test "a tally that's too large is flagged as it's typed, and a recount decides the motion" {
  var desk = Desk(quorate_record([]))
  expect desk.screen("4v").contains("Entitled at 10:00: 4 of 5 members")
  expect desk.screen("3\r2").contains("Tally too large: 5 were counted but only 4 could vote")
  desk.press(save)
  expect desk.app.proceedings.waiting().has(well)
  expect desk.screen("v3\r\r1\r\r").contains("Approved: 3 voted for it, and it needed 3")
  expect desk.app.proceedings.votes[1].tally == Tally { in_favor: 3, against: 0, abstaining: 1 }
  expect desk.screen("v").contains("has been decided") and desk.app.form is none
}

test "a vote that's entered late is judged by who was there at its time" {
  var desk = Desk(quorate_record([departure("09:45", guest)]))
  expect desk.screen("4v3\r1\r\r{clear}9:44\r").contains("Approved")
  expect desk.screen("w").contains("Darío, represented by Gil")
  expect not desk.screen(escape).contains("Darío")
}

test "a clock that's held moves up to a later vote, so the next entries follow it" {
  var desk = Desk(quorate_record([]))
  desk.press("4t9:30\rv4\r\r\r{clear}11:00\r3 ")
  expect desk.app.record()
    == quorate_record([vote_on("11:00", well, 4, 0), departure("11:00", ana)])
}

test "undoing a vote whose time was mistyped puts the held clock back" {
  var desk = Desk(quorate_record([]))
  desk.press("4t9:30\rv4\r\r\r{clear}19:35\ru3 ")
  expect desk.screen("4v4\r\r\r{clear}9:35\r").contains("No quorum: 3 could vote")
}

test "a held clock moves up to a vote whose time is corrected" {
  var desk = Desk(quorate_record([vote_on("09:30", well, 4, 0)]))
  expect desk.screen("t9:30\r5e\r\r\r{clear}11:00\ry").contains("Clock held at 11:00")
}

test "a count has to be a whole number" {
  var desk = Desk(quorate_record([]))
  count = each("-1", "1.5", "three", "99999999999999999999")
  expect desk.screen("4v{count}{save}").contains("isn't valid here")
}

test "at any minute of a meeting, the forecast and the recorded vote match a separate count" {
  var rng = random.new(2), verdicts = Set<Verdict>(), refusals = 0
  for _ in 0..600 {
    record = random_meeting(edit rng)
    row = rng.below(record.motions.size)
    motion = record.motions.keys()[row]
    if recount.is_settled(record, motion) { continue }

    at = Minute(9 * 60 + rng.between(-1, 15))
    earlier = record.log.filter(entry => entry.at <= at)
    later = record.log.filter(entry => entry.at > at)
    tally = random_tally(edit rng, recount.voters(record, earlier, motion).size)
    outcome = recount.outcome(record, earlier, motion, tally)

    var desk = Desk(record)
    counts = "{tally.in_favor}\r{tally.against}\r{tally.abstaining}"
    forecast = dialog_text(desk.screen("4{down.repeat(row)}v{counts}\r{clear}{at.label()}"))
    expect forecast.contains(
      "Entitled at {at.label()}: {recount.attendance(record, earlier, motion)}."
    )
    expect forecast.contains(outcome) or outcome.starts_with("No votes")

    screen = dialog_text(desk.screen(save))
    if recount.is_decision(outcome)
        and later.any(entry => entry.event is :vote(put, _) and put == motion) {
      expect screen.contains("would already be decided") and desk.app.record() == record
      refusals += 1
      continue
    }

    expect desk.app.record().log == earlier + [Entry { at, event: :vote(motion, tally) }] + later
    vote = desk.app.proceedings.votes.first_where(vote => vote.position == earlier.size)
      else panic("it's judged")
    expect wording.outcome(desk.app.record(), vote) == outcome
    verdicts.add(vote.verdict)
  }

  expect verdicts.size == Verdict.all.size and refusals > 0
}

test "at any minute, the list of who can vote matches a separate count" {
  var rng = random.new(3)
  for _ in 0..50 {
    record = random_meeting(edit rng)
    motion = record.motions.keys()[0]
    if recount.is_settled(record, motion) { continue }

    at = Minute(9 * 60 + rng.below(15))
    earlier = record.log.filter(entry => entry.at <= at)
    var desk = Desk(record)
    desk.session.resize((80, 40))
    screen = dialog_text(desk.screen("t{at.label()}\r4w"))
    named = recount.voters(record, earlier, motion)
    expect screen.starts_with(([recount.attendance(record, earlier, motion)] + named).join(" "))
  }
}

test "however long the names are, the screen lists one item for each voter" {
  var rng = random.new(8)
  for _ in 0..50 {
    record = wordy_meeting(edit rng)
    motion = record.motions.keys()[0]
    if recount.is_settled(record, motion) { continue }

    var desk = Desk(record)
    desk.session.resize((80, 60))
    rows = dialog_rows(desk.screen("4w"))
    items = list_items(rows.map(row => row.trim_prefix(" ")))
    expect items[1..items.size - 1] == recount.voters(record, record.log, motion)
  }
}
