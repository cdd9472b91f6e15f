import random { Rng }
import ./desk { Desk, clear, down, save }
import ./random_meetings { random_meeting }
import ./record { Event }
import ./samples {
  arrival, decided_record, departure, elena, fence_meeting, parcels, record_of, village_record,
  well,
}
import ./verdict { Verdict }

test "a person, a motion and then its subject are removed, each after y" {
  var desk = Desk(decided_record())
  expect desk.screen("3/elena\rd").contains("Remove Elena?")
  expect desk.app.record() == decided_record()
  desk.press("y4{down}dy2{down}{down}dy")
  record = desk.app.record()
  expect not record.people.has(elena) and not record.motions.has(parcels)
  expect record.subjects.size == 1
}

test "what the record still refers to can't be removed" {
  var desk = Desk(decided_record())
  expect desk.screen(each("2{down}d", "3d", "4d")).contains("can't be removed while")
  desk.press("y")
  expect desk.app.record() == decided_record()
}

test "removing a vote reopens its motion" {
  var desk = Desk(decided_record())
  expect desk.screen("5d").contains("Before: 09:30 Repair the well: Approved")
  expect desk.screen("y4").contains("Ready for a vote.")
}

test "with no subjects left, a motion can't be added" {
  var desk = Desk(village_record())
  expect desk.screen("4dydy2{down}dydy4a").contains("A motion needs a subject.")
}

test "u takes back changes one at a time, and each has to be saved" {
  var desk = Desk(village_record())
  expect desk.screen("3 {down} u").contains("Undone: 10:00 Beto arrived.")
  expect desk.screen("uu").contains("nothing to undo")
  expect desk.app.record() == village_record() and desk.app.document.revision == 4
}

test "undo goes back 20 changes, and no further" {
  var desk = Desk(village_record())
  desk.press("3{" ".repeat(21)}{"u".repeat(20)}")
  expect desk.app.record().log.size == 1
  expect desk.screen("u").contains("nothing to undo")
}

test "a form that's saved as it opened uses a step of undo" {
  var desk = Desk.at_nine(fence_meeting())
  expect desk.screen("3 e{save}u").contains("Undone: Correction to Ana: recorded.")
  expect desk.standing_of("Ana") == "Present"
}

test "an arrival can't be removed while a departure follows it" {
  record = record_of([arrival("09:00", elena), departure("09:30", elena)])
  var desk = Desk(record)
  expect desk.screen("5{down}d").contains("At 09:30, Elena can't leave")
  desk.press("y")
  expect desk.app.record() == record
}

test "saving any form as it opened leaves the minutes as they were" {
  var rng = random.new(4)
  for _ in 0..20 {
    var desk = Desk(random_meeting(edit rng))
    before = desk.minutes()
    for page in ["1", "2", "3", "4", "5"] {
      desk.press("{page}{down.repeat(rng.below(8))}e{save}")
      expect desk.app.form is none and desk.app.confirmation is none
      expect desk.minutes() == before
    }
  }
}

// Each form that corrects the record: its page, and an answer for each of its fields.
const corrections: List<(Text, List<Text>)> = [
  ("1", ["Zoe", "Zoe", "2027-03-03", "2027-03-13", "2027-03-02"]),
  ("2", ["1", " "]),
  ("2", ["Zoe", "12", "1/3", "3", "2/3", "3/4", " ", " "]),
  ("3", ["Zoe", " "]),
  ("4", ["Zoe", " ", " "]),
  ("5", ["9:04"]),
  ("5", ["1", "3", "0", "9:04"]),
]

// The keys that change one field. If the row has another kind of form, that may be refused.
fn random_correction(edit rng: Rng) -> Text {
  (page, answers) = corrections[rng.below(corrections.size)]
  field = rng.below(answers.size)
  "{page}{down.repeat(rng.below(5))}e{down.repeat(field)}{clear}{answers[field]}{save}"
}

// Each vote's paragraph with the heading of its motion, and then the lists of voters.
fn votes_in_minutes(proceedings: Proceedings) -> List<Text> {
  (report, voters) = minutes.text(proceedings).cut_text("WHO COULD VOTE")
  var motion = "", passages = List<Text>()
  for paragraph in report.split_text("\n\n") {
    if paragraph.contains("Subject:") {
      // A motion whose call isn't given is on first call.
      motion = paragraph.replace("   Call: first call.\n", "")
    }

    if paragraph.contains("Vote at") { passages.push(motion + paragraph) }
  }

  passages.push(voters else panic("the minutes have this heading"))
  passages
}

fn Confirmation.proposed(self) -> Proceedings {
  :adopt(change) = @on_yes else panic("it's about a change to the record")
  change.next.value
}

test "a correction waits for y exactly when it changes what the minutes say of a vote" {
  var rng = random.new(5), asked = 0, unasked = 0
  for _ in 0..600 {
    var desk = Desk(random_meeting(edit rng))
    before = votes_in_minutes(desk.app.proceedings())
    desk.press(random_correction(edit rng))
    if desk.app.confirmation is some(confirmation) {
      expect votes_in_minutes(confirmation.proposed()) != before
      asked += 1
    }

    expect votes_in_minutes(desk.app.proceedings()) == before
    unasked += desk.app.document.revision
  }

  expect asked > 30 and unasked > 30
}

fn verdicts_on(proceedings: Proceedings, motion: MotionId) -> List<Verdict> {
  proceedings.votes.filter(vote => vote.motion == motion).map(vote => vote.verdict)
}

test "no question's Before reads like its After, and a changed result comes first" {
  var rng = random.new(6), overturned = 0
  for _ in 0..600 {
    var desk = Desk(random_meeting(edit rng))
    desk.press(random_correction(edit rng))
    confirmation = desk.app.confirmation else continue

    var passages = List<Text>()
    for line in confirmation.warnings {
      if line.starts_with("Before: ") or line.starts_with("After: ") { passages.push("") }
      if not passages.is_empty() { passages[passages.size - 1].add(line) }
    }

    for passage in passages {
      if passage.strip_prefix("Before: ") is some(was) { expect not passages.has("After: {was}") }
    }

    before = desk.app.proceedings()
    changed = before.record.motions.keys().filter(motion => {
      verdicts_on(before, motion) != verdicts_on(confirmation.proposed(), motion)
    })

    if changed.is_empty() { continue }
    expect changed.any(motion => passages[0].contains(before.record.motions[motion].title))
    overturned += 1
  }

  expect overturned > 10
}
