import random
import /src/desk { Desk, clear, down, save }
import /src/notice_draft
import /src/proceedings { Proceedings }
import /src/random_meetings { random_meeting }
import /src/record { MotionId, Record }
import /src/samples {
  ana, arrival, beto, fence_meeting, guest, proxy, record_of, village_record, villagers, vote_on,
  well,
}

test "the community adds a subject with rules of its own" {
  var desk = Desk(village_record())
  screen =
    desk.screen("2aWater\r{clear}20\r{clear}3/5\r{clear}5-9\r{clear}>1/3\r{clear}4/7\r \r \r")
  expect screen.contains("First call: at least 3/5 of the members, and at least 20 days")
  expect screen.contains("Second call: more than 1/3 of the members, and 5 to 9 days")
  expect screen.contains("at least 4/7 of the votes for and against. Proxies don't count.")
}

test "saving a form as it opened changes no rule" {
  var desk = Desk(village_record())
  desk.press("2{down.repeat(each(0..3))}e{save}")
  expect desk.app.form is none and desk.app.record() == village_record()
}

test "a decimal isn't a threshold, and two subjects can't share a name" {
  var desk = Desk(village_record())
  expect desk.screen("2aland rights{save}").contains("Another subject has that name.")
  expect desk.screen("!\r\r{clear}0.66{save}").contains(`"0.66" isn't valid here.`)
}

test "proxies can be unlimited or forbidden" {
  var desk = Desk(village_record())
  expect desk.screen("2e{clear}\r \r").contains("Only a member may hold proxies, with no limit.")
  expect desk.screen("e0{save}").contains("Proxies aren't accepted.")
}

test "a rule is refused if a proxy in the log would break it" {
  var desk = Desk(record_of([proxy("09:00", ana, guest)]))
  expect desk.screen("2e\r \r").contains("At 09:00, Félix isn't a member")
  expect not desk.app.record().proxy_rules.holder_must_be_member
}

test "two numbers with a space between them aren't read as one" {
  var desk = Desk(village_record())
  keys = each("\r\r{clear}1/2 1", "\r{clear}8 15")
  expect desk.screen("2{down}e{keys}{save}").contains("isn't valid here.")
}

fn Desk.drafts(self) -> List<Text> { [notice_draft.text(@app.record()), @minutes()] }

test "while no proxy is accepted none is said to count, and each subject keeps its own setting" {
  var desk = Desk.at_nine(fence_meeting())
  expect desk.screen("2e{clear}0{save}").count("Proxies don't count.") == 2
  expect not desk.screen().contains("Proxies count.")
  for draft in desk.drafts() {
    expect draft.contains("Subject: Ordinary business. Proxies don't count.")
    expect not draft.contains("Proxies count.")
  }

  expect desk.minutes().contains("Proxies aren't accepted.")

  (ordinary, land) = desk.screen("e{clear}{each("1", "")}{save}").cut_text("Land rights")
  expect ordinary.contains("Proxies count.") and land?.contains("Proxies don't count.") == true
  for draft in desk.drafts() {
    expect draft.contains("Subject: Ordinary business. Proxies count.")
  }
}

// Tries it: under these rules Ana sends her proxy with Beto, who is a member and holds no other.
fn could_a_proxy_count(record: Record, motion: MotionId) -> Bool {
  log = [proxy("09:00", ana, beto), arrival("09:00", beto), vote_on("09:00", motion, 0, 0)]
  trial = Proceedings(Record { ..record, people: villagers(), log }) catch _ { return false }
  trial.votes[0].voters.has(ana)
}

// Whether each sentence on the matter says that proxies count, in order.
fn promises(text: Str) -> List<Bool> {
  words = text.replace("│", " ").words().list()
  var found = List<Bool>()
  for at in 1..words.size {
    if words[at] == "count." { found.push(words[at - 1] == "Proxies") }
  }

  found
}

test "under any rules, proxies are said to count on a subject exactly if one could" {
  var rng = random.new(11), seen = Set<Bool>()
  for _ in 0..100 {
    record = random_meeting(edit rng)
    motions = record.motions.keys()
    var desk = Desk(record)
    for draft in desk.drafts() {
      expect promises(draft) == motions.map(motion => could_a_proxy_count(record, motion))
    }

    on_the_page = promises(desk.screen("2"))
    for row, subject in record.subjects.keys() {
      var moved = copy record
      moved.motions[motions[0]].subject = subject
      expect on_the_page[row] == could_a_proxy_count(moved, motions[0])
    }

    seen.extend(on_the_page)
  }

  expect seen.size == 2
}

test "accepting no proxies waits for y if it changes what the minutes say of a vote" {
  var desk = Desk(record_of([vote_on("09:30", well, 0, 0)]))
  expect desk.screen("2e{clear}0{save}").contains("This changes 1 recorded vote.")
}
