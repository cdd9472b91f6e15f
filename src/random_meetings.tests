// Small meetings that could have happened, under every kind of rule. They're made with the help of
// src/recount.tests alone, so the program has to accept each one.
import random { Rng }
import ./hall { Proxy, ProxyRules }
import ./meeting_time { Minute }
import ./notice { Notice, Period }
import ./record { Entry, Event, Motion, MotionId, Record, SubjectId }
import ./recount { is_on_roll, is_there, proxy_holder }
import ./roll { Person, PersonId }
import ./samples { date, village_notice }
import ./subject { Base, CallRules, Subject }
import ./threshold { Comparison, Threshold }
import ./verdict { Tally }

const first_names: List<Text> = ["Ana", "Beto", "Celia", "Darío", "Elena", "Fito", "Gil", "Hugo"]

fn pick<T: Copy>(edit rng: Rng, options: [T]) -> T { options[rng.below(options.size)] }

fn random_threshold(edit rng: Rng) -> Threshold {
  denominator = rng.between(2, 5)
  Threshold {
    comparison: pick(edit rng, Comparison.all),
    numerator: rng.below(denominator),
    denominator,
  }
}

// The samples' notice is 10 days, which is on either side of these limits.
fn random_call_rules(edit rng: Rng) -> CallRules {
  notice = if rng.below(6) == 0 {
    pick(edit rng, [Period { min_days: 11 }, Period { min_days: 0, max_days: 9 }])
  } else {
    pick(edit rng, [Period { min_days: 10 }, Period { min_days: 8, max_days: 10 }])
  }

  CallRules { notice, quorum: random_threshold(edit rng) }
}

fn random_subject(edit rng: Rng, name: Str) -> Subject {
  Subject {
    name,
    first_call: random_call_rules(edit rng),
    second_call: random_call_rules(edit rng),
    majority: random_threshold(edit rng),
    base: pick(edit rng, Base.all),
    allows_proxies: rng.below(3) > 0,
  }
}

// Its total is usually within one of the eligible attendance.
pub fn random_tally(edit rng: Rng, eligible: Size) -> Tally {
  total = if rng.below(8) == 0 { 0 } else { max(eligible + rng.between(-1, 1), 0) }
  in_favor = rng.between(0, total)
  against = rng.between(0, total - in_favor)
  Tally { in_favor, against, abstaining: total - in_favor - against }
}

fn may_hold(record: Record, holder: PersonId) -> Bool {
  held = record.people.count((member, _) => proxy_holder(record.log, member) == holder)
  (is_on_roll(record, record.log, holder) or not record.proxy_rules.holder_must_be_member)
    and (record.proxy_rules.max_per_holder is not some(most) or held < most)
}

fn random_event(edit rng: Rng, record: Record) -> Event? {
  (person, holder) = (pick(edit rng, record.people.keys()), pick(edit rng, record.people.keys()))
  match rng.below(7) {
    0 => {
      motion = pick(edit rng, record.motions.keys())
      if recount.is_settled(record, motion) { return none }
      :vote(motion, random_tally(edit rng, recount.voters(record, record.log, motion).size))
    }
    1 | 2 => {
      if proxy_holder(record.log, person) is not none { return :movement(:revocation(person)) }
      if person == holder
          or not is_on_roll(record, record.log, person)
          or not may_hold(record, holder) {
        return none
      }

      :movement(:proxy(Proxy { member: person, holder }))
    }
    3 if not is_on_roll(record, record.log, person) => :movement(:admission(person))
    else =>
      :movement(if is_there(record.log, person) { :departure(person) } else { :arrival(person) })
  }
}

// It runs from 09:00, with several entries in most minutes. Ids count down, as a file's may, so
// that they can't be mistaken for positions.
pub fn random_meeting(edit rng: Rng) -> Record {
  var record = Record {
    notice: Notice {
      ..village_notice(),
      first_called_for: if rng.below(3) == 0 { none } else { date("2027-03-01") },
    },
    proxy_rules: ProxyRules {
      max_per_holder: if rng.below(3) == 0 { none } else { rng.below(3) },
      holder_must_be_member: rng.below(2) == 0,
    },
    subjects: Map(),
    people: Map(),
    motions: Map(),
    log: [],
  }

  for row, name in ["Water", "Land"] {
    record.subjects[SubjectId(9 - row)] = random_subject(edit rng, name)
  }

  for row, name in first_names[..rng.between(1, first_names.size)] {
    record.people[PersonId(9 - row)] = Person { name, is_member: rng.below(5) > 0 }
  }

  for row, title in ["Fence", "Road", "School"] {
    record.motions[MotionId(9 - row)] = Motion {
      title,
      subject: pick(edit rng, record.subjects.keys()),
      call: if record.notice.first_called_for is none or rng.below(3) == 0 {
        :first
      } else {
        :second
      },
    }
  }

  var at = 9 * 60
  for _ in 0..rng.below(50) {
    if rng.below(3) == 0 { at += 1 }
    if random_event(edit rng, record) is some(event) {
      record.log.push(Entry { at: Minute(at), event })
    }
  }

  record
}

// A random meeting in which names and titles are of any length, and differ only at their ends.
pub fn wordy_meeting(edit rng: Rng) -> Record {
  var record = random_meeting(edit rng)
  opening = "María de la Luz ".repeat(rng.below(7))
  for id in record.people.keys() { record.people[id].name.insert(0, opening) }
  for id in record.subjects.keys() { record.subjects[id].name.insert(0, opening) }
  for id in record.motions.keys() { record.motions[id].title.insert(0, opening) }
  record
}

// Reads a list as a person would: a line that's indented continues the one above it.
pub fn list_items(lines: [Str]) -> List<Text> {
  var items = List<Text>()
  for line in lines {
    if line.is_blank() { continue }
    if line.starts_with(" ") {
      items[items.size - 1].add(" {line.trim()}")
    } else {
      items.push(line.trim())
    }
  }

  items
}
