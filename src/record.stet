// Everything that the secretary has entered. Results aren't stored: src/proceedings.stet checks a
// record and works them out.
import json { Json }
import ./hall { Movement, ProxyRules }
import ./meeting_time { Minute }
import ./notice { Call, Notice, Period }
import ./record_v1 { RecordV1 }
import ./roll { PersonId, Roll }
import ./subject { Subject, land_rights, ordinary_business }
import ./verdict { Tally }

pub type SubjectId = distinct Int
pub type MotionId = distinct Int

pub data Motion { title: Text, subject: SubjectId, call: Call }

pub type Event = movement(Movement) | vote(MotionId, Tally)

pub data Entry { at: Minute, event: Event }

pub spec fn is_in_time_order(log: [Entry]) -> Bool {
  every later in 0..log.size {
    every earlier in 0..later { log[earlier].at <= log[later].at }
  }
}

pub data Record {
  notice: Notice,
  proxy_rules: ProxyRules,
  subjects: Map<SubjectId, Subject>,
  // As the meeting began. Someone who's admitted is a guest here, and the log says the rest.
  people: Roll,
  // In the order of the agenda.
  motions: Map<MotionId, Motion>,
  // In order of time. Entries for the same minute are in the order in which they were made.
  log: List<Entry>,
}

pub Record is Json {
  is_saved = true
  version = 2
  fn upgrade(take old: RecordV1) -> Record { record_v1.upgrade(old) }
}

pub fn Record.new(take notice: Notice) -> Record {
  Record {
    notice,
    proxy_rules: ProxyRules { max_per_holder: 1, holder_must_be_member: false },
    subjects: Map.of_pairs([(SubjectId(1), ordinary_business), (SubjectId(2), land_rights)]),
    people: Map(),
    motions: Map(),
    log: [],
  }
}

pub fn next_id(taken: [Int]) -> Int { (taken.max() else 0) + 1 }

pub fn Record.subject_of(self, motion: MotionId) -> read Subject {
  @subjects[@motions[motion].subject]
}

// The days of notice that this motion needs, on its own call.
pub fn Record.period_for(self, motion: MotionId) -> Period {
  @subject_of(motion).rules_for(@motions[motion].call).notice
}

pub fn Record.improperly_noticed(self) -> List<MotionId> {
  @motions.keys().filter(motion => not @period_for(motion).allows(@notice.days_given()))
}

pub fn Record.admitted_at(self, person: PersonId) -> Minute? {
  @log.first_where(entry => entry.event == :movement(:admission(person)))?.at
}

// An entry that's made late goes where its time puts it.
pub fn Record.position_for(self, at: Minute) -> Size {
  claim result <= @log.size
  claim if is_in_time_order(@log) {
    every position, entry in @log { (position < result) == (entry.at <= at) }
  }

  @log.partition_point(earlier => earlier.at <= at)
}

// All that had happened by the end of this minute.
pub spec fn entries_until(log: [Entry], at: Minute) -> [Entry] {
  log.filter(entry => entry.at <= at)
}

// The log with one more entry, after those of its minute or earlier, and before all the others.
pub spec fn with_entry(log: [Entry], added: Entry) -> [Entry] {
  entries_until(log, added.at) + [added] + log.filter(entry => entry.at > added.at)
}

pub spec fn adds_entry(before: Record, after: Record, added: Entry) -> Bool {
  after.log == with_entry(before.log, added)
    and identical(after, Record { ..before, log: after.log })
}

pub fn Record.add_entry(edit self, entry: Entry) {
  claim if is_in_time_order(old @log) {
    adds_entry(old self, self, entry) and is_in_time_order(@log)
  }

  position = @position_for(entry.at)
  proof splits_at(@log, entry.at, position)
  @log.insert(position, entry)
}

pub proof fn splits_at(log: [Entry], at: Minute, split: Int) {
  claim if 0 <= split <= log.size
      and every position, entry in log { (position < split) == (entry.at <= at) } {
    entries_until(log, at) == log[..split] and log.filter(entry => entry.at > at) == log[split..]
  }
}

// The entry keeps its place among those of the same minute, unless its time changes.
pub fn Record.correct_entry(edit self, position: Size, entry: Entry) {
  require position < @log.size

  claim if is_in_time_order(old @log) {
    is_in_time_order(@log)
      and @log
        == if (old @log)[position].at == entry.at {
          (old @log).with_item_at(position, entry)
        } else {
          with_entry((old @log).without(position), entry)
        }
  }

  claim identical(self, Record { ..old self, log: @log })

  if @log[position].at == entry.at {
    @log[position] = entry
  } else {
    @log.remove(position)
    @add_entry(entry)
  }
}

pub type Item = person(PersonId) | subject(SubjectId) | motion(MotionId) | entry(Size)

pub fn Record.remove(edit self, item: Item) {
  match item {
    :person(removed) => @people.retain((id, _) => id != removed)
    :subject(removed) => @subjects.retain((id, _) => id != removed)
    :motion(removed) => @motions.retain((id, _) => id != removed)
    :entry(position) => @log.remove(position)
  }
}
