// Lemmas that relate a hall to the log that led to it.
part of proceedings

// A map's values can be counted by going through any list that has each of its keys once.
proof fn count_by_keys<V: Plain>(
  map: Map<PersonId, V>,
  ids: [PersonId],
  is_counted: fn(V) -> Bool,
) {
  require ids.all_distinct(id => id), every id, _ in map { ids.has(id) }

  claim map.values().count(is_counted)
    == ids.count(id => map.get(id) is some(value) and is_counted(value))

  entries = map.entry_list().filter(entry => is_counted(entry.value))
  counted = ids.filter(id => map.get(id) is some(value) and is_counted(value))
  pigeonhole(entries, entry => entry.key, counted)
  pigeonhole(counted, id => id, entries.map(entry => entry.key))
}

proof fn hall_counts_proxies_held(record: Record, log: [Entry], hall: Hall, holder: PersonId) {
  require is_hall_after(record, log, hall)

  claim hall.holders.values().count(other => other == holder) == proxies_held(record, log, holder)

  count_by_keys(hall.holders, record.people.keys(), other => other == holder)
}

proof fn voters_are_the_eligible(
  people: Roll,
  log: [Entry],
  allows_proxies: Bool,
  voters: Electorate,
) {
  require every person: PersonId {
    voters.get(person) == right_to_vote(people, log, allows_proxies, person)
  }

  claim voters.size == eligible_count(people, log, allows_proxies)

  count_by_keys(voters, people.keys(), _ => true)
}

proof fn certified_if_it_decides(record: Record, vote: Vote) {
  require is_faithful(record, vote)

  claim vote.verdict.is_certified
    == would_decide(record, record.log[..vote.position], vote.motion, vote.tally)

  subject = record.subjects[record.motions[vote.motion].subject]
  voters_are_the_eligible(
    record.people,
    record.log[..vote.position],
    subject.allows_proxies,
    vote.voters,
  )
}

proof fn hall_refuses_the_impossible(record: Record, log: [Entry], hall: Hall, movement: Movement) {
  require is_hall_after(record, log, hall), is_known(record, :movement(movement))

  claim hall.allows(movement) == can_follow(record, log, :movement(movement))

  if movement is :proxy(proxy) { hall_counts_proxies_held(record, log, hall, proxy.holder) }
}

// The log and the rules leave only one way to judge a vote.
proof fn judged_alike(record: Record, log: [Entry], vote: Vote, other: Vote) {
  require is_judged_after(record, log, vote), is_judged_after(record, log, other)
  require (vote.position, vote.at, vote.motion, vote.tally)
    == (other.position, other.at, other.motion, other.tally)

  claim vote == other
}

proof fn faithful_vote_is_recorded(proceedings: Proceedings, vote: Vote) {
  require is_faithful(proceedings.record, vote)

  claim proceedings.votes.any(recorded => recorded == vote)

  if proceedings.votes.first_where(recorded => recorded.position == vote.position) is some(found) {
    judged_alike(proceedings.record, proceedings.record.log[..vote.position], found, vote)
  }
}

proof fn recorded_as_foreseen(before: Proceedings, after: Proceedings, forecast: Vote) {
  require adds_entry(before.record, after.record, Entry {
    at: forecast.at,
    event: :vote(forecast.motion, forecast.tally),
  })

  require forecast.position == entries_until(before.record.log, forecast.at).size
  require is_judged_after(before.record, entries_until(before.record.log, forecast.at), forecast)

  claim after.votes.any(vote => vote == forecast)

  // The forecast was made from just the entries that end up before the vote.
  prove after.record.log[..forecast.position] == entries_until(before.record.log, forecast.at)

  faithful_vote_is_recorded(after, forecast)
}
