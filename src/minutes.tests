import random
import ./notice { Call, Notice }
import ./random_meetings { list_items, random_meeting, wordy_meeting }
import ./record { Entry }
import ./recount
import ./roll { Person, PersonId }
import ./subject { Base }
import ./threshold { Threshold }
import ./verdict { Tally, Verdict }
import ./samples {
  admission, ana, arrival, arrivals, beto, carla, dario, decided_record, departure, fence, guest,
  parcels, proxy, quorate_record, record_of, village_notice, vote_on, well,
}

test "the minutes of a meeting with a recount and a matter left over" {
  later = [vote_on("10:30", well, 4, 1), vote_on("10:35", well, 3, 0), departure("10:40", guest)]
  expect text(Proceedings(quorate_record(later))) == """
    DRAFT MINUTES OF THE ASSEMBLY
    Ejido El Sabino

    Date: 2027-03-14, on first call
    Place: Casa ejidal
    Notice posted: 2027-03-04, 10 days ahead
    Members on the roll: 5
    Anyone may hold proxies, up to 1 each.

    MOTIONS
    -------

    1. Repair the well
       Subject: Ordinary business. Proxies count.
       Quorum: 1/2 plus one of the members, which takes 4.
       Majority: more than 1/2 of the eligible attendance.

       Vote at 10:30: 4 for, 1 against, 0 abstaining.
       Entitled to vote: 4 of 5 members (3 in person, 1 by proxy).
       Counted beyond those entitled: 1.
       Tally too large: 5 were counted but only 4 could vote, so it can't be
       certified.

       Vote at 10:35: 3 for, 0 against, 0 abstaining.
       Entitled to vote: 4 of 5 members (3 in person, 1 by proxy).
       Entitled, but not in the tally: 1.
       Approved: 3 voted for it, and it needed 3 (more than 1/2 of 4).
       The tally is certified.

    2. Divide the pasture
       Subject: Land rights. Proxies don't count.
       Quorum: at least 3/4 of the members, which takes 4.
       Majority: at least 2/3 of the eligible attendance.

       Not put to a vote.

    MATTERS THAT MUST WAIT FOR ANOTHER MEETING
    ------------------------------------------

    2. Divide the pasture
       Not put to a vote. Improper notice: it was posted 10 days ahead, and
       this subject needs at least 30.
       Next: first call.

    ARRIVALS, DEPARTURES AND PROXIES
    --------------------------------

    09:00 Ana arrived
    09:00 Beto arrived
    09:00 Carla arrived
    09:00 Félix arrived
    09:00 Darío gave a proxy to Félix
    10:40 Félix left

    Not members: Félix

    WHO COULD VOTE
    --------------

    1. Repair the well, at 10:30
       Ana
       Beto
       Carla
       Darío, represented by Félix

    1. Repair the well, at 10:35
       Ana
       Beto
       Carla
       Darío, represented by Félix

    SIGNATURES
    ----------

    Chair: ________________________ Secretary: ________________________

    """
}

test "a matter that must wait is listed with its reason" {
  later = [departure("10:20", guest), vote_on("10:30", well, 0, 0), vote_on("10:40", parcels, 3, 0)]
  waiting = """
    -

    1. Repair the well
       No quorum: 3 could vote, and this subject needs 4.
       Next: second call.

    2. Divide the pasture
       Improper notice: it was posted 10 days ahead, and this subject needs at
       least 30.
       Next: first call.
    """
  expect text(Proceedings(quorate_record(later))).contains(waiting)
}

test "a majority of any number needs one vote" {
  var record = quorate_record([vote_on("09:30", well, 1, 0)])
  record.subjects[record.motions[well].subject].majority = threshold.any_number
  expect text(Proceedings(record)).contains("1 voted for it, and it needed 1 (any number of 4)")
}

test "an empty record has minutes too" {
  expect text(Proceedings(Record.new(village_notice()))).count("None.") == 3
}

test "the minutes don't pass off a missing notice as a real one" {
  record = Record.new(Notice.placeholder(village_notice().meets_on))
  expect text(Proceedings(record)).contains("THE NOTICE HASN'T BEEN ENTERED")
}

test "the end of a long line isn't mistaken for another voter" {
  var record = decided_record()
  record.people[dario].name = "María de los Ángeles Hernández Rodríguez"
  record.people[guest].name = "Francisco José Luis Martínez González"
  expect text(Proceedings(record)).contains("Francisco José\n      Luis Martínez González\n")
}

fn between(minutes: Str, start: Str, end: Str) -> Str {
  from minutes

  rest = minutes.cut_text(start).1 else panic("the minutes have this heading")
  rest.cut_text(end).0
}

// What stands between two headings, on one line.
fn section(minutes: Str, heading: Str, next_heading: Str) -> Text {
  between(minutes, heading, next_heading)
    .words()
    .filter(word => not word.starts_with("--"))
    .join(" ")
}

test "the minutes say who was admitted, and don't list them as a guest" {
  var record = record_of([admission("09:10", guest)])
  record.people[beto].is_member = false
  minutes = text(Proceedings(record))
  expect minutes.contains("\nMembers on the roll: 5 (1 admitted at this meeting)\n")
  expect section(minutes, "AND PROXIES", "WHO COULD")
    == "09:10 Félix was admitted as a member Not members: Beto"

  record.add_entry(admission("09:20", beto))
  expect text(Proceedings(record)).contains("Members on the roll: 6 (2 admitted at this meeting)")
  expect not text(Proceedings(record)).contains("Not members")
}

fn waiting_in(record: Record) -> Text {
  section(text(Proceedings(record)), "ANOTHER MEETING", "ARRIVALS")
}

test "a motion that was never put is judged at the highest attendance, not by all who came" {
  expect waiting_in(samples.short_meeting())
    == "1. Fence Not put to a vote. No quorum: at most 3 could vote, and this subject needs 4."
      + " Next: second call. 2. Parcel Not put to a vote. Improper notice: it was posted 10 days"
      + " ahead, and this subject needs at least 30. Next: first call."
}

test "a quorum that lasted for only one entry still counts" {
  var record = samples.short_meeting()
  record.log.truncate(3)
  record.log.append([arrival("09:00", dario), departure("09:00", dario)])
  expect waiting_in(record).starts_with("1. Fence Not put to a vote. Next: first call.")
}

test "with nothing in the log, at most 0 could vote" {
  expect waiting_in(record_of([])).contains("No quorum: at most 0 could vote")
}

test "a motion that was put keeps its last vote's reason" {
  expect waiting_in(samples.busy_meeting())
    == "3. C Tally too large: 5 were counted but only 4 could vote, so it can't be certified."
      + " Next: first call. 4. D No quorum: 3 could vote, and this subject needs 4."
      + " Next: second call. 5. E Not put to a vote. Next: first call."
}

test "a proxy that doesn't count can't make the quorum, and a second call isn't repeated" {
  var record = samples.parcel_meeting()
  reason = "1. Parcel Not put to a vote. No quorum: at most 3 could vote, and this subject needs 4."
  expect waiting_in(record) == "{reason} Next: second call."

  record.notice.first_called_for = samples.date("2027-02-12")
  record.motions[MotionId(1)].call = :second
  expect waiting_in(record) == "{reason} Next: first call."
}

test "a first call is next if the majority was out of reach" {
  var record = samples.short_meeting()
  edit subject = record.subjects[record.motions[fence].subject]
  subject.first_call.quorum = threshold.any_number
  subject.majority = Threshold { comparison: :plus_one, numerator: 3, denominator: 4 }
  subject.base = each(:attendance, :votes_cast)
  reason = "3 could vote, and approval takes 4. Next: first call."
  expect waiting_in(record).contains("Not put to a vote. Majority out of reach: at most {reason}")

  record.add_entry(vote_on("10:00", fence, 3, 0))
  expect waiting_in(record).starts_with("1. Fence Majority out of reach: {reason}")
}

// Ana, Beto, Carla and Darío are the quorum until four absent heirs are admitted. By the time that
// Elena comes, it takes six.
fn outgrown_meeting() -> Record {
  var record = samples.fence_meeting(arrivals([ana, beto, carla, dario]))
  for number in 7..=10 {
    record.people[PersonId(number)] = Person { name: "Heir {number}", is_member: false }
    record.add_entry(admission("09:10", PersonId(number)))
  }

  record.add_entry(arrival("09:20", samples.elena))
  record
}

test "a later admission doesn't earn a second call for a motion that had its quorum" {
  var record = outgrown_meeting()
  expect waiting_in(record) == "1. Fence Not put to a vote. Next: first call."

  edit subject = record.subjects[record.motions[fence].subject]
  (subject.majority, subject.base) =
    (Threshold { comparison: :at_least, numerator: 1, denominator: 1 }, :roll)
  expect waiting_in(record)
    == "1. Fence Not put to a vote. Majority out of reach: at most 4 of the 6 then on the roll could"
      + " vote, and approval takes 6. Next: first call."
}

test "a motion that never had its quorum is judged by the roll at its highest attendance" {
  var record = outgrown_meeting()
  record.log.remove(0)
  expect waiting_in(record)
    == "1. Fence Not put to a vote. No quorum: at most 4 could vote, and this subject needs 6."
      + " Next: second call."
}

test "a motion's quorum is the one that it was judged by, and is given again if that has changed" {
  var record = outgrown_meeting()
  opening =
    "1. Fence Subject: Ordinary business. Proxies count. Quorum: 1/2 plus one of the members,"
      + " which takes 4. Majority: more than 1/2 of the eligible attendance."
  expect section(text(Proceedings(record)), "MOTIONS", "MATTERS") == "{opening} Not put to a vote."

  for clock in ["09:05", "09:30"] { record.add_entry(vote_on(clock, fence, 0, 0)) }
  expect section(text(Proceedings(record)), "MOTIONS", "MATTERS")
    == "{opening} Vote at 09:05: 0 for, 0 against, 0 abstaining."
      + " Entitled to vote: 4 of 5 members (4 in person, 0 by proxy)."
      + " Entitled, but not in the tally: 4. No votes: an empty tally can't be certified."
      + " Vote at 09:30: 0 for, 0 against, 0 abstaining."
      + " Quorum: 1/2 plus one of the members, which takes 6."
      + " Entitled to vote: 5 of 9 members (5 in person, 0 by proxy)."
      + " Entitled, but not in the tally: 5. No quorum: 5 could vote, and this subject needs 6."
}

test "a guest who left before their admission never made the quorum" {
  record = record_of(
    arrivals([ana, beto, carla, guest]) + [departure("09:05", guest), admission("09:10", guest)]
  )
  expect waiting_in(record).contains("No quorum: at most 3 could vote, and this subject needs 4.")
}

// The entries before the motion's first vote, or before it came closest to one.
fn before_first_vote(record: Record, motion: MotionId) -> List<Entry> {
  first = record.log.find_where(entry => entry.event is :vote(put, _) and put == motion)
  copy record.log[..first else recount.closest(record, motion)]
}

fn expected_quorum(record: Record, log: [Entry], motion: MotionId) -> Text {
  "Quorum: {recount.call_rules(record, motion).quorum} of the members,"
    + " which takes {recount.quorum(record, log, motion)}."
}

fn expected_roll(record: Record) -> Text {
  admitted = record.people.count((id, _) => recount.was_admitted(record.log, id))
  members = recount.members(record, record.log)
  if admitted == 0 { "{members}" } else { "{members} ({admitted} admitted at this meeting)" }
}

fn expected_vote(record: Record, position: Size, motion: MotionId, tally: Tally) -> Text {
  earlier = record.log[..position]
  outcome = recount.outcome(record, earlier, motion, tally)
  spare =
    recount.voters(record, earlier, motion).size - tally.in_favor - tally.against - tally.abstaining
  var parts: List<Text> = [
    "Vote at {record.log[position].at.label()}:",
    "{tally.in_favor} for, {tally.against} against, {tally.abstaining} abstaining.",
  ]
  quorum = expected_quorum(record, earlier, motion)
  if quorum != expected_quorum(record, before_first_vote(record, motion), motion) {
    parts.push(quorum)
  }

  parts.push("Entitled to vote: {recount.attendance(record, earlier, motion)}.")
  if spare > 0 { parts.push("Entitled, but not in the tally: {spare}.") }
  if spare < 0 { parts.push("Counted beyond those entitled: {-spare}.") }
  parts.push(outcome)
  if recount.is_decision(outcome) { parts.push("The tally is certified.") }
  parts.join(" ")
}

fn expected_motions(record: Record) -> Text {
  var parts = List<Text>()
  for row, motion in record.motions.keys() {
    subject = record.subjects[record.motions[motion].subject]
    base =
      ["the eligible attendance", "the votes for and against", "the whole roll"][Int(subject.base)]
    parts.push("{row + 1}. {record.motions[motion].title}")
    if record.notice.first_called_for is not none {
      parts.push("Call: {record.motions[motion].call.name} call.")
    }

    are_accepted = record.proxy_rules.max_per_holder is not some(0)
    parts.append([
      "Subject: {subject.name}.",
      "Proxies {if are_accepted and subject.allows_proxies { "count" } else { "don't count" }}.",
      expected_quorum(record, before_first_vote(record, motion), motion),
      "Majority: {subject.majority} of {base}.",
    ])
    if recount.outcomes(record, motion).is_empty() { parts.push("Not put to a vote.") }
    for position, entry in record.log {
      if entry.event is :vote(put, tally) and put == motion {
        parts.push(expected_vote(record, position, motion, tally))
      }
    }
  }

  parts.join(" ")
}

fn expected_waiting(record: Record) -> Text {
  var parts = List<Text>()
  for row, motion in record.motions.keys() {
    if recount.is_settled(record, motion) { continue }
    parts.push("{row + 1}. {record.motions[motion].title} {recount.reason(record, motion)}")
    parts.push("Next: {recount.next_call(record, motion).name} call.")
  }

  if parts.is_empty() { "None." } else { parts.join(" ") }
}

fn expected_movements(record: Record) -> Text {
  people = record.people
  var parts = List<Text>()
  for entry in record.log {
    :movement(movement) = entry.event else continue
    parts.push(entry.at.label())
    parts.push(match movement {
      :arrival(id) => "{people[id].name} arrived"
      :departure(id) => "{people[id].name} left"
      :proxy(given) => "{people[given.member].name} gave a proxy to {people[given.holder].name}"
      :revocation(id) => "{people[id].name} revoked their proxy"
      :admission(id) => "{people[id].name} was admitted as a member"
    })
  }

  if parts.is_empty() { parts.push("None.") }
  guests = people.keys()
    .filter(id => not recount.is_on_roll(record, record.log, id))
    .map(id => people[id].name)
  if not guests.is_empty() { parts.push("Not members: {guests.join("; ")}") }
  parts.join(" ")
}

fn expected_voters(record: Record) -> Text {
  var parts = List<Text>()
  for position, entry in record.log {
    :vote(motion, _) = entry.event else continue
    row = record.motions.keys().find(motion) else panic("it's on the agenda")
    named = recount.voters(record, record.log[..position], motion)
    parts.push("{row + 1}. {record.motions[motion].title}, at {entry.at.label()}")
    parts.push(if named.is_empty() { "Nobody." } else { named.join(" ") })
  }

  if parts.is_empty() { "No votes were taken." } else { parts.join(" ") }
}

test "the minutes agree with a separate count, on either call and under every kind of rule" {
  var rng = random.new(1), tried = Set<(Call, Base, Verdict)>(), never_put = Set<(Call, Text)>()
  var votes_before_admission = 0
  for _ in 0..400 {
    record = random_meeting(edit rng)
    proceedings = Proceedings(record)
    minutes = text(proceedings)
    is_first = record.notice.first_called_for is none
    call = if is_first { "first call" } else { "second call First called for: 2027-03-01" }
    expect section(minutes, "Date:", "MOTIONS").starts_with(
      "2027-03-14, on {call} Place: Casa ejidal Notice posted: 2027-03-04, 10 days ahead"
        + " Members on the roll: {expected_roll(record)} {wording.proxy_rules(record.proxy_rules)}"
    )
    expect section(minutes, "MOTIONS", "MATTERS") == expected_motions(record)
    expect section(minutes, "ANOTHER MEETING", "ARRIVALS") == expected_waiting(record)
    expect section(minutes, "AND PROXIES", "WHO COULD") == expected_movements(record)
    expect section(minutes, "WHO COULD VOTE", "SIGNATURES") == expected_voters(record)
    for vote in proceedings.votes {
      if vote.turnout.members < recount.members(record, record.log) { votes_before_admission += 1 }
      tried.add(
        (record.motions[vote.motion].call, record.subject_of(vote.motion).base, vote.verdict)
      )
    }

    for matter in waiting.matters(proceedings) {
      if proceedings.last_vote(matter.motion) is not none { continue }
      never_put.add((record.motions[matter.motion].call, matter.reason?.name else "no reason"))
    }
  }

  // On each call: the notice, the quorum, a majority out of reach, and no reason at all.
  expect never_put.size == 8
  expect votes_before_admission > 30

  for call in Call.all {
    for base in Base.all {
      for verdict in Verdict.all { expect tried.has((call, base, verdict)) }
    }
  }
}

test "however long the names are, the minutes list one item for each voter and each movement" {
  var rng = random.new(7)
  for _ in 0..100 {
    record = wordy_meeting(edit rng)
    var voters = List<Text>()
    for position, entry in record.log {
      :vote(motion, _) = entry.event else continue
      voters.append(recount.voters(record, record.log[..position], motion))
    }

    minutes = text(Proceedings(record))
    listed = between(minutes, "WHO COULD VOTE", "SIGNATURES").lines()
    named = list_items(listed.filter_map(line => line.strip_prefix("   ")))
    expect named.filter(item => item != "Nobody.") == voters

    moved = record.log.count(entry => entry.event is :movement(_))
    movements = between(between(minutes, "AND PROXIES", "WHO COULD"), "\n\n", "\n\n")
    expect list_items(movements.lines()).count(item => item != "None.") == moved
  }
}
