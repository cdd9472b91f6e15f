import random { Rng }
import unicode
import /src/desk { Desk, clear, dialog_rows, dialog_text, down, escape, save, up }
import /src/meeting_time { Minute }
import /src/notice_draft
import /src/random_meetings { list_items, random_meeting, random_tally, wordy_meeting }
import /src/record { Entry, MotionId, Record }
import /src/recount
import /src/samples {
  ana, arrival, arrivals, beto, carla, dario, date, departure, fence, fence_meeting, guest,
  low_quorum_record, meeting_on, minute, proxy, quorate_record, record_of, vote_on, well,
}
import /src/threshold { Threshold }
import /src/verdict { Tally, empty_tally }

test "a motion is added under the subject that's chosen, and becomes the selected one" {
  var desk = Desk(record_of([]))
  expect desk.screen("4aLease the quarry\r \r").contains("3. Lease the quarry (Land rights)")
  expect desk.screen("e road{save}").contains("3. Lease the quarry road (Land rights)")
  expect desk.screen("v").contains("Vote on Lease the quarry road")
}

test "without a first meeting, no motion's call is shown or asked for" {
  var desk = Desk(record_of([]))
  expect not desk.screen("4").contains(" call") and not desk.screen("e").contains("Call")
}

// The notice was posted 30 days ahead, and only Ana came.
fn mixed_meeting() -> Record {
  var record = record_of([arrival("09:00", ana)])
  record.notice.first_called_for = date("2027-02-12")
  record.notice.posted_on = date("2027-02-12")
  record.motions[well].call = :second
  record
}

test "each motion is judged on its own call, and a new one begins on first call" {
  var desk = Desk(mixed_meeting())
  screen = desk.screen("4v1{save}")
  expect screen.contains("1. Repair the well (Ordinary business), on second call")
  expect screen.contains("Approved: 1 voted for it")
  expect screen.contains("2. Divide the pasture (Land rights), on first call")
  expect screen.contains("No quorum: 1 could vote, and this subject needs 4.")

  added = desk.screen("aFence{save}")
  expect added.contains("3. Fence (Ordinary business), on first call")
  expect added.contains("Improper notice: it was posted 30 days ahead")
  expect not added.contains("Ready for a vote.")
  expect desk.screen("e\r\r \r").contains("Ready for a vote.")
}

test "changing the call of a motion that was put shows the changed vote, and needs y" {
  var desk = Desk(mixed_meeting())
  question = dialog_text(desk.screen("4v1{save}e\r\r \r"))
  expect question.contains("Before: 10:00 Repair the well: Approved")
  expect question.contains("After: 10:00 Repair the well: Improper notice")
  expect question.contains("Call: second call.") and question.contains("Call: first call.")
  desk.press("n")
  expect desk.app.record().motions[well].call == :second
  desk.press("{save}y")
  expect desk.app.record().motions[well].call == :first
}

test "the agenda says which motions could be decided now" {
  var empty = Desk(record_of([])), full = Desk(quorate_record([]))
  expect empty.screen("4").contains("Must wait. No quorum: 0 could vote, and this subject needs 4.")
  expect full.screen("4").contains("Ready for a vote.")
  expect full.screen().contains("Must wait. Improper notice")
}

test "Enter opens the vote's form, as v does" {
  var desk = Desk.at_nine(fence_meeting())
  expect desk.screen("4{each("\r", "v")}").contains("Vote on Fence")
  expect desk.app.form?.purpose == :vote(fence)
}

test "a tally that's too large is flagged as it's typed, and a recount decides the motion" {
  var desk = Desk(quorate_record([]))
  expect desk.screen("4v").contains("Entitled at 10:00: 4 of 5 members")
  expect desk.screen("3\r2").contains("Tally too large: 5 were counted but only 4 could vote")
  desk.press(save)
  expect desk.app.proceedings().waiting().has(well)
  expect desk.screen("v3\r\r1\r\r").contains("Approved: 3 voted for it, and it needed 3")
  expect desk.app.proceedings().votes[1].tally == Tally { in_favor: 3, against: 0, abstaining: 1 }
  expect desk.screen("v").contains("has been decided") and desk.app.form is none
}

test "a vote that's entered late is judged by who was there at its time" {
  var desk = Desk(quorate_record([departure("09:45", guest)]))
  expect desk.screen("4v3\r1\r\r{clear}9:44\r").contains("Approved")
  expect desk.screen("w").contains("Darío, represented by Félix")
  expect not desk.screen(escape).contains("Darío")
}

// The well needs two thirds of the whole roll of five, and three members came at nine.
fn thin_meeting(later: [Entry]) -> Record {
  var record = low_quorum_record(arrivals([ana, beto, carla]) + later)
  edit subject = record.subjects[record.motions[well].subject]
  subject.majority = Threshold { comparison: :at_least, numerator: 2, denominator: 3 }
  subject.base = :roll
  record
}

const out_of_reach = "Majority out of reach: 3 could vote, and approval takes 4."

test "a motion waits if too few could vote to reach its share of the roll, whatever the tally" {
  var desk = Desk.on_another_day(thin_meeting([]))
  expect desk.screen("4").contains("Must wait. {out_of_reach}")
  expect dialog_text(desk.screen("t10:00\rv{each("3", "\r3", "4", "")}")).contains(out_of_reach)
  desk.press(save)
  draft = desk.minutes()
  waiting = draft.cut_text("MUST WAIT").1 else panic("the minutes have this heading")
  expect waiting.contains("1. Repair the well\n   {out_of_reach}")
  expect not draft.contains("The tally is certified.")
}

test "a motion whose majority was out of reach is decided once enough have come" {
  (tally, outcome) = each(("4", "Approved: 4 voted for it"), ("3\r1", "Rejected: 3 voted for it"))
  record = thin_meeting([vote_on("10:00", well, 3, 0), arrival("10:30", dario)])
  var desk = Desk.on_another_day(record)
  expect desk.screen("4t11:00\rv{tally}{save}").contains(outcome)
  expect not desk.app.proceedings().waiting().has(well)
  draft = desk.minutes()
  expect draft.count(out_of_reach) == 1 and draft.contains(outcome)
}

test "the notice and the quorum are named before a majority that's out of reach" {
  var two_present = Desk.on_another_day(thin_meeting([departure("09:30", carla)]))
  two_present.press("4v2{save}")
  expect two_present.app.proceedings().votes[0].verdict == :no_quorum

  var record = thin_meeting([])
  record.notice.posted_on = date("2027-03-13")
  var short_notice = Desk.on_another_day(record)
  short_notice.press("4v3{save}")
  expect short_notice.app.proceedings().votes[0].verdict == :improper_notice
}

test "a proxy brings a majority within reach only if the subject allows proxies" {
  (allows_proxies, outcome) = each((true, "Approved: 4 voted for it"), (false, out_of_reach))
  var record = thin_meeting([proxy("09:00", dario, ana)])
  record.subjects[record.motions[well].subject].allows_proxies = allows_proxies
  var desk = Desk.on_another_day(record)
  desk.press("4v4{save}")
  expect desk.minutes().contains(outcome)
}

test "three can't reach 3/4 plus one of themselves, and four can" {
  (has_dario, tally, outcome) = each(
    (false, "3", out_of_reach),
    (true, "4", "Approved: 4 voted for it"),
    (true, "3\r1", "Rejected: 3 voted for it"),
  )
  var record = thin_meeting([])
  if has_dario { record.add_entry(arrival("09:00", dario)) }
  edit subject = record.subjects[record.motions[well].subject]
  subject.first_call.quorum = threshold.any_number
  subject.majority = Threshold { comparison: :plus_one, numerator: 3, denominator: 4 }
  subject.base = each(:attendance, :votes_cast)
  var desk = Desk(record)
  expect desk.screen("4v{tally}{save}").contains(outcome)
  expect desk.app.proceedings().waiting().has(well) != has_dario
}

test "a count has to be a whole number" {
  var desk = Desk(quorate_record([]))
  count = each("-1", "1.5", "three", "99999999999999999999")
  expect desk.screen("4v{count}{save}").contains("isn't valid here")
}

test "at any minute of a meeting, the forecast and the recorded vote match a separate count" {
  set_time_limit(120s)
  var rng = random.new(2), verdicts = Set<Verdict>(), refusals = 0
  for _ in 0..600 {
    record = random_meeting(edit rng)
    row = rng.below(record.motions.size)
    motion = record.motions.keys()[row]
    if recount.is_settled(record, motion) { continue }

    at = Minute(9 * 60 + rng.between(-1, 15))
    earlier = record.log.filter(entry => entry.at <= at)
    later = record.log.filter(entry => entry.at > at)
    tally = random_tally(edit rng, recount.voters(record, earlier, motion).size)
    outcome = recount.outcome(record, earlier, motion, tally)

    var desk = Desk(record)
    counts = "{tally.in_favor}\r{tally.against}\r{tally.abstaining}"
    forecast = dialog_text(desk.screen("4{down.repeat(row)}v{counts}\r{clear}{at.label()}"))
    expect forecast.contains(
      "Entitled at {at.label()}: {recount.attendance(record, earlier, motion)}."
    )
    expect forecast.contains(outcome) or outcome.starts_with("No votes")

    screen = dialog_text(desk.screen(save))
    if recount.is_decision(outcome)
        and later.any(entry => entry.event is :vote(put, _) and put == motion) {
      expect screen.contains("would already be decided") and desk.app.record() == record
      refusals += 1
      continue
    }

    expect desk.app.record().log == earlier + [Entry { at, event: :vote(motion, tally) }] + later
    vote = desk.app.proceedings().votes.first_where(vote => vote.position == earlier.size)
      else panic("it's judged")
    expect wording.outcome(desk.app.record(), vote) == outcome
    verdicts.add(vote.verdict)
  }

  expect verdicts.size == Verdict.all.size and refusals > 0
}

test "at any minute, the list of who can vote matches a separate count" {
  var rng = random.new(3)
  for _ in 0..50 {
    record = random_meeting(edit rng)
    motion = record.motions.keys()[0]
    if recount.is_settled(record, motion) { continue }

    at = Minute(9 * 60 + rng.below(15))
    earlier = record.log.filter(entry => entry.at <= at)
    var desk = Desk(record)
    desk.session.resize((80, 40))
    screen = dialog_text(desk.screen("t{at.label()}\r4w"))
    named = recount.voters(record, earlier, motion)
    expect screen.starts_with(([recount.attendance(record, earlier, motion)] + named).join(" "))
  }
}

test "however long the names are, the screen lists one item for each voter" {
  var rng = random.new(8)
  for _ in 0..50 {
    record = wordy_meeting(edit rng)
    motion = record.motions.keys()[0]
    if recount.is_settled(record, motion) { continue }

    var desk = Desk(record)
    desk.session.resize((80, 60))
    rows = dialog_rows(desk.screen("4w"))
    items = list_items(rows.map(row => row.trim_prefix(" ")))
    expect items[1..items.size - 1] == recount.voters(record, record.log, motion)
  }
}

test "a long motion's forecast and result are in view, and the drafts keep all of its wording" {
  long = List.filled(200, "fence").join(" ")
  (titles, row): (List<Str>, Int) = each(([long], 0), (["Well", long, "Road"], 1))
  var desk = Desk.at_nine(meeting_on(titles, []))
  desk.press("3{" {down}".repeat(4)}4{down.repeat(row)}")
  expect desk.selected_text().contains("Ready for a vote")
  desk.press("v3\r1{save}")
  expect desk.selected_text()
    .contains("Approved: 3 voted for it, and it needed 3 (more than 1/2 of 4).")
  expect desk.selected_text().contains("…")

  motions = desk.minutes().cut_text("MATTERS THAT MUST WAIT").0
  expect motions.count("fence") == 200
    and notice_draft.text(desk.app.record()).count("fence") == 200
}

// It's short, about as long as the page, or far longer, and may have wide letters or no spaces.
fn random_wording(edit rng: Rng) -> Text {
  piece = ["fence ", "x", "围栏", "responsabilidades-comunitarias "][rng.below(4)]
  columns = [10, rng.between(600, 1400), 5000][rng.below(3)]
  "{piece.repeat(columns / unicode.display_width(piece))}end"
}

// Its last result if it has one, and what a vote would come to now if it's worth another try.
fn expected_progress(record: Record, motion: MotionId) -> List<Text> {
  last = recount.outcomes(record, motion).last_items(1).map(outcome => copy outcome)
  if last.any(outcome => recount.is_decision(outcome) or outcome.starts_with("Improper")) {
    return last
  }

  next = recount.outcome(record, record.log, motion, empty_tally)
  last + [if next.starts_with("No votes") { "Ready for a vote." } else { "Must wait. {next}" }]
}

test "the selected motion's result and forecast are in view, whatever its wording or its past" {
  set_time_limit(120s)
  var rng = random.new(13), refusals = 0, repeats = 0
  for _ in 0..40 {
    var record = random_meeting(edit rng)
    for id in record.motions.keys() { record.motions[id].title = random_wording(edit rng) }
    record.subjects[record.subjects.keys()[0]].name = random_wording(edit rng)
    var desk = Desk(record), row = 0
    desk.session.resize([(80, 24), (80, 24), (56, 22), (130, 18)][rng.below(4)])
    desk.press("4")
    for _ in 0..10 {
      match rng.below(6) {
        0 => {
          desk.press(up)
          row = max(row - 1, 0)
        }
        1 | 2 => {
          desk.press(down)
          row = min(row + 1, 2)
        }
        3 => {
          // A refusal quotes the motion, and stays on the screen.
          desk.press("dn")
          if desk.app.status is :refused(_) { refusals += 1 }
        }
        else => {
          desk.press("v")
          if desk.app.form is not none { desk.press("{rng.below(9)}{save}") }
        }
      }

      motion = record.motions.keys()[row]
      shown = desk.selected_text()
      expect shown.starts_with("4 Motions {row + 1}.")
      for sentence in expected_progress(desk.app.record(), motion) {
        expect shown.contains(sentence)
      }

      expect shown.contains("…")
        or shown.replace(" ", "").contains(record.motions[motion].title.replace(" ", ""))
      if recount.outcomes(desk.app.record(), motion).size > 2 { repeats += 1 }
    }
  }

  expect refusals > 10 and repeats > 10
}

test "a long motion still shows its subject, and why it can't be deleted" {
  var desk = Desk.at_nine(meeting_on(["fence ".repeat(400).trim()], []))
  screen = desk.screen("4v{save}d")
  expect screen.contains("fence (Ordinary business)")
  expect screen.contains("can't be removed while the log or the agenda refers to it.")
}
