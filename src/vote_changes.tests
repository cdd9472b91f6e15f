// When "Are you sure?" is asked about a recorded vote, and what it says.
import random { Rng }
import ./app { Confirmation }
import ./desk { Desk, clear, dialog_rows, down, escape, save }
import ./minutes
import ./random_meetings { random_meeting }
import ./record { Motion }
import ./samples {
  ana, approved_fence, departure, guest, left_after_voting, quorate_record, vote_on, well,
}

test "no page changes a recorded vote without asking" {
  keys = each(
    "1e\r\r{clear}2027-03-13{save}",
    "2{down}e\r\r\r\r\r{clear}4/5{save}",
    "3aZoe\r",
    "3t9:15\r{down} ",
    "4e\r \r",
    "5{down}e{clear}2{save}",
  )
  var desk = Desk(left_after_voting())
  expect desk.screen(keys).contains("Before: 09:30")
  desk.press(each("n", escape))
  expect desk.app.confirmation is none and desk.app.record() == left_after_voting()
}

test "rewording a decided motion, renaming its voter or changing its majority waits for y" {
  keys = each("4e{clear}Sell the well", "3e{clear}Zoe", "2{down}e\r\r\r\r\r{clear}2/3")
  var desk = Desk(left_after_voting())
  expect desk.screen("{keys}{save}").contains("Before: 09:30 Repair the well")
  expect desk.app.record() == left_after_voting()
}

test "the question shows a tally or a voter that changes, when the result doesn't" {
  (keys, before, after) = each(
    ("5{down}e{clear}4\r{clear}", "3 for, 1 against", "4 for, 0 against"),
    ("3/felix\re{clear}Zoe", "Darío, represented by Félix", "Darío, represented by Zoe"),
  )
  var desk = Desk(left_after_voting())
  question = desk.screen("{keys}{save}").cut_text("Before:").1 else panic("it asks")
  (was, will_be) = question.cut_text("After:")
  expect was.contains(before) and will_be?.contains(after) == true
}

test "the question gives three details on each side, and counts the rest" {
  var desk = Desk.at_nine(approved_fence())
  screen = desk.screen("2{down}e{clear}Other\r\r{clear}2/3\r\r\r{clear}2/3{save}")
  lines = dialog_rows(screen).map(row => row.trim())
  for brief in [
    "Before: 09:00 Fence: Approved (5 of 5 entitled)",
    "After: 09:00 Fence: Rejected (5 of 5 entitled)",
  ] {
    at = lines.find(brief) else panic("the question has this line")
    expect lines[at + 1..at + 4].all(line => line.starts_with("- "))
    expect lines[at + 4] == "- and 1 more"
  }
}

test "a result that changes is in sight, however many other votes are touched" {
  var record = quorate_record([])
  record.people[guest].is_member = true
  for number in 3..20 {
    record.motions[MotionId(number)] = Motion { ..record.motions[well], title: "Parcel {number}" }
    record.add_entry(vote_on("09:10", MotionId(number), 5, 0))
  }

  record.log.append([departure("09:20", ana), vote_on("09:30", well, 4, 0)])
  var desk = Desk(record)
  expect desk.screen("3aZoe\r").contains("After: 09:30 Repair the well: No quorum")
}

// Each form that corrects the record: its page, and an answer for each of its fields.
const corrections: List<(Text, List<Text>)> = [
  ("1", ["Zoe", "Zoe", "2027-03-03", "2027-03-13", "2027-03-02"]),
  ("2", ["1", " "]),
  ("2", ["Zoe", "12", "1/3", "3", "2/3", "3/4", " ", " "]),
  ("3", ["Zoe", " "]),
  ("4", ["Zoe", " ", " "]),
  ("5", ["9:04"]),
  ("5", ["1", "3", "0", "9:04"]),
]

// The keys that change one field. If the row has another kind of form, that may be refused.
fn random_correction(edit rng: Rng) -> Text {
  (page, answers) = corrections[rng.below(corrections.size)]
  field = rng.below(answers.size)
  "{page}{down.repeat(rng.below(5))}e{down.repeat(field)}{clear}{answers[field]}{save}"
}

// Each vote's paragraph with the heading of its motion, and then the lists of voters.
fn votes_in_minutes(proceedings: Proceedings) -> List<Text> {
  (report, voters) = minutes.text(proceedings).cut_text("WHO COULD VOTE")
  var motion = "", passages = List<Text>()
  for paragraph in report.split_text("\n\n") {
    if paragraph.contains("Subject:") {
      // A motion whose call isn't given is on first call.
      motion = paragraph.replace("   Call: first call.\n", "")
    }

    if paragraph.contains("Vote at") { passages.push(motion + paragraph) }
  }

  passages.push(voters else panic("the minutes have this heading"))
  passages
}

fn Confirmation.proposed(self) -> Proceedings {
  :adopt(change) = @on_yes else panic("it's about a change to the record")
  change.next.value
}

test "a correction waits for y exactly when it changes what the minutes say of a vote" {
  var rng = random.new(5), asked = 0, unasked = 0
  for _ in 0..600 {
    var desk = Desk(random_meeting(edit rng))
    before = votes_in_minutes(desk.app.proceedings())
    desk.press(random_correction(edit rng))
    if desk.app.confirmation is some(confirmation) {
      expect votes_in_minutes(confirmation.proposed()) != before
      asked += 1
    }

    expect votes_in_minutes(desk.app.proceedings()) == before
    unasked += desk.app.document.revision
  }

  expect asked > 30 and unasked > 30
}

fn verdicts_on(proceedings: Proceedings, motion: MotionId) -> List<Verdict> {
  proceedings.votes.filter(vote => vote.motion == motion).map(vote => vote.verdict)
}

test "no question's Before reads like its After, and a changed result comes first" {
  var rng = random.new(6), overturned = 0
  for _ in 0..600 {
    var desk = Desk(random_meeting(edit rng))
    desk.press(random_correction(edit rng))
    confirmation = desk.app.confirmation else continue

    var passages = List<Text>()
    for line in confirmation.warnings {
      if line.starts_with("Before: ") or line.starts_with("After: ") { passages.push("") }
      if not passages.is_empty() { passages[passages.size - 1].add(line) }
    }

    for passage in passages {
      if passage.strip_prefix("Before: ") is some(was) { expect not passages.has("After: {was}") }
    }

    before = desk.app.proceedings()
    changed = before.record.motions.keys().filter(motion => {
      verdicts_on(before, motion) != verdicts_on(confirmation.proposed(), motion)
    })

    if changed.is_empty() { continue }
    expect changed.any(motion => passages[0].contains(before.record.motions[motion].title))
    overturned += 1
  }

  expect overturned > 10
}
