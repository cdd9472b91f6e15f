import random
import system { FakeDisk }
import tasks
import ./minutes
import ./notice { Call }
import ./verdict { Verdict }
import ./random_meetings { random_meeting }
import ./samples {
  ana, arrival, beto, guest, older_file, proxy, quorate_record, record_of, village_record, vote_on,
  well,
}

with Fs, Disk, FileInfo, FileControl = FakeDisk.new()

fn busy_record() -> Record {
  record_of([proxy("09:00", ana, guest), arrival("10:00", beto), vote_on("00:10+1", well, 1, 0)])
}

fn on_disk() -> Record? { open("a.json").1?.record }

test "a record reads back as it was saved" {
  var file = open("a.json").0
  expect on_disk() is none
  file.save(village_record())
  file.save(busy_record())
  expect on_disk() == busy_record()
}

// Thresholds and periods are saved as words, so a slip in reading those would change a verdict.
test "any meeting has the same minutes when it's opened again" (seed: u32) {
  var rng = random.new(seed), file = open("a.json").0
  record = random_meeting(edit rng)
  file.save(record)
  reopened = open("a.json").1 else panic("it was saved")
  expect minutes.text(reopened) == minutes.text(Proceedings(record))
}

test "of two programs that save at once, one is kept and the other is told" {
  file = open("a.json").0
  records = [village_record(), busy_record()]
  was_saved = tasks.map(records, record => {
    var own = copy file
    own.save(record) catch _ { return false }
    true
  })

  expect was_saved[0] != was_saved[1]
  expect on_disk() == records[if was_saved[0] { 0 } else { 1 }]
}

test "a save that failed doesn't get in the way of the next" {
  var file = open("a.json").0
  simulate(() => {
    file.save(busy_record()) catch _ {}
  })

  file.save(village_record())
  expect on_disk() == village_record()
}

test "a power cut leaves the old record or the new, and the new if the save returned" {
  var file = open("a.json").0, was_saved = true
  file.save(village_record())
  Disk.power_loss_after = each(0..12)
  file.save(busy_record()) catch _ { was_saved = false }
  Disk.restart(each(0..4))
  expect on_disk() == busy_record() or (not was_saved and on_disk() == village_record())
}

test "a file that was edited into something impossible is refused" {
  (before, after) = each(
    ("more than 1/2", "more than 1/0"),
    (`"arrival":2`, `"arrival":77`),
    (`"arrival"`, `"departure"`),
    (`"in_favor":1`, `"in_favor":-1`),
    (`"place"`, `"lugar":"","place"`),
    (`"call":"first"`, `"call":"second"`),
  )
  io.save("a.json", encode(busy_record()).replace(before, after))
  expect open("a.json") fails Problem { .. }
}

test "a file that lists someone twice is refused, and the message says who" {
  (other, spelling) = (each("Elena", "Félix"), each("Darío", "DARIO", "Darío\u{200b}"))
  io.save("a.json", encode(busy_record()).replace(other, spelling))
  expect open("a.json") fails Problem {
    message: "that record can't be right. {spelling} is listed twice.",
  }
}

test "a file with two names that differ only in an apostrophe is refused too" {
  io.save(
    "a.json",
    encode(busy_record()).replace("Darío", "José K’an").replace("Elena", "José K'an"),
  )
  expect open("a.json") fails Problem {
    message: "that record can't be right. José K'an is listed twice.",
  }
}

test "a file holds no verdicts, so a vote that was once a rejection can open as waiting" {
  saved = encode(quorate_record([vote_on("10:00", well, 4, 0)]))
  io.save(
    "a.json",
    saved.replace(`"more than 1/2","base":"attendance"`, `"at least 9/10","base":"roll"`),
  )
  reopened = open("a.json").1 else panic("it was saved")
  expect reopened.votes[0].verdict == :out_of_reach and reopened.waiting().has(well)
}

test "in a file from when the meeting had one call, every motion is on that call" {
  (saved_call, call, verdict) = each(
    (`{"second":"2027-03-04"}`, Call.second, Verdict.approved),
    (`"first"`, Call.first, Verdict.no_quorum),
  )
  io.save("a.json", older_file.replace(`{"second":"2027-03-04"}`, saved_call))
  reopened = open("a.json").1 else panic("it was saved")
  expect reopened.record.motions.map((_, motion) => motion.call) == [call]
  expect reopened.record.notice.first_called_for
    == if call is :second { some(samples.date("2027-03-04")) } else { none }
  expect reopened.votes[0].verdict == verdict
}

test "an older file's unanimous vote opens as out of reach, if its majority was" {
  io.save("a.json", older_file.replace("more than 1/2", "3/4 plus one"))
  reopened = open("a.json").1 else panic("it was saved")
  expect reopened.votes[0].verdict == :out_of_reach
}

test "a numbered file never replaces an earlier one" {
  expect save_numbered("draft", "txt", "first") == "draft-1.txt"
  expect save_numbered("draft", "txt", "second") == "draft-2.txt"
  expect io.read_text("./draft-1.txt") == "first"
}

test "two programs that save a numbered file at once each get their own" {
  contents: List<Text> = ["one", "other"]
  names = tasks.map(contents, own => save_numbered("next", "json", own))
  expect names.sorted() == ["next-1.json", "next-2.json"]
  expect names.map(name => io.read_text("./{name}")) == contents
}

test "whatever fails, a numbered file is whole or missing, and an earlier one is untouched" {
  io.save("./next-1.json", "earlier")
  simulate(() => {
    _ = save_numbered("next", "json", "whole") catch _ {}
  })

  expect io.read_text("./next-1.json") == "earlier"
  for name in io.list_names(".") {
    if name.ends_with(".json") and name != "next-1.json" {
      expect io.read_text("./{name}") == "whole"
    }
  }
}
