// Lemmas that relate a hall to the log that led to it.
part of proceedings

// A map's values can be counted by going through any list that has each of its keys once.
proof fn count_by_keys<V: Copy>(map: Map<PersonId, V>, ids: [PersonId], is_counted: fn(V) -> Bool) {
  require ids.all_distinct(id => id), every id, _ in map { ids.has(id) }

  claim map.values().count(is_counted)
    == ids.count(id => map.get(id) is some(value) and is_counted(value))

  entries = map.entry_list().filter(entry => is_counted(entry.value))
  counted = ids.filter(id => map.get(id) is some(value) and is_counted(value))
  pigeonhole(entries, entry => entry.key, counted)
  pigeonhole(counted, id => id, entries.map(entry => entry.key))
}

proof fn hall_counts_proxies_held(record: Record, log: [Entry], hall: Hall, holder: PersonId) {
  require is_hall_after(record, log, hall)

  claim hall.holders.values().count(other => other == holder) == proxies_held(record, log, holder)

  count_by_keys(hall.holders, record.people.keys(), other => other == holder)
}

proof fn roll_has_the_members(people: Roll, log: [Entry], after: Roll) {
  require is_roll_after(people, log, after)

  claim member_count(after) == members_after(people, log)

  count_by_keys(after, people.keys(), person => person.is_member)
}

// The peaks of a log with one more entry, given the turnout after that entry.
proof fn peaks_go_on(
  people: Roll,
  log: [Entry],
  position: Int,
  allows_proxies: Bool,
  before: [Turnout],
  after: [Turnout],
  now: Turnout,
) {
  require 0 <= position < log.size, are_peaks(people, log[..position], allows_proxies, before)
  require now.members == members_after(people, log[..position + 1])
  require now.eligible == eligible_count(people, log[..position + 1], allows_proxies)
  require every peak in after { peak == now or before.has(peak) }
  require every peak in before { is_matched(peak, after) }, is_matched(now, after)

  claim are_peaks(people, log[..position + 1], allows_proxies, after)
}

spec fn is_matched(turnout: Turnout, peaks: [Turnout]) -> Bool {
  any peak in peaks {
    turnout.members == peak.members and turnout.eligible <= peak.eligible
  }
}

proof fn voters_are_the_eligible(
  people: Roll,
  log: [Entry],
  allows_proxies: Bool,
  voters: Electorate,
) {
  require every person: PersonId {
    voters.get(person) == right_to_vote(people, log, allows_proxies, person)
  }

  claim voters.size == eligible_count(people, log, allows_proxies)

  count_by_keys(voters, people.keys(), _ => true)
}

proof fn certified_if_it_decides(record: Record, vote: Vote) {
  require is_faithful(record, vote)

  claim vote.verdict.is_certified
    == would_decide(record, record.log[..vote.position], vote.motion, vote.tally)

  subject = record.subjects[record.motions[vote.motion].subject]
  voters_are_the_eligible(
    record.people,
    record.log[..vote.position],
    subject.allows_proxies,
    vote.voters,
  )
}

proof fn hall_refuses_the_impossible(record: Record, log: [Entry], hall: Hall, movement: Movement) {
  require is_hall_after(record, log, hall), is_known(record, :movement(movement))

  claim hall.allows(movement) == can_follow(record, log, :movement(movement))

  if movement is :proxy(proxy) { hall_counts_proxies_held(record, log, hall, proxy.holder) }
}

// The log and the rules leave only one way to judge a vote.
proof fn judged_alike(record: Record, log: [Entry], vote: Vote, other: Vote) {
  require is_judged_after(record, log, vote), is_judged_after(record, log, other)
  require (vote.position, vote.at, vote.motion, vote.tally)
    == (other.position, other.at, other.motion, other.tally)

  claim vote == other
}

proof fn faithful_vote_is_recorded(proceedings: Proceedings, vote: Vote) {
  require is_faithful(proceedings.record, vote)

  claim proceedings.votes.any(recorded => recorded == vote)

  if proceedings.votes.first_where(recorded => recorded.position == vote.position) is some(found) {
    judged_alike(proceedings.record, proceedings.record.log[..vote.position], found, vote)
  }
}

proof fn recorded_as_foreseen(before: Proceedings, after: Proceedings, forecast: Vote) {
  require adds_entry(before.record, after.record, Entry {
    at: forecast.at,
    event: :vote(forecast.motion, forecast.tally),
  })

  require forecast.position == entries_until(before.record.log, forecast.at).size
  require is_judged_after(before.record, entries_until(before.record.log, forecast.at), forecast)

  claim after.votes.any(vote => vote == forecast)

  // The forecast was made from just the entries that end up before the vote.
  prove after.record.log[..forecast.position] == entries_until(before.record.log, forecast.at)

  faithful_vote_is_recorded(after, forecast)
}
