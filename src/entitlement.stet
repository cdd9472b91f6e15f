// Who was entitled to vote, said in terms of the log alone. This is the specification that
// src/proceedings.stet is proved against, so it mustn't call the Hall that it checks.
import ./hall { Presence }
import ./record { Entry }
import ./roll { Person, PersonId, Roll }
import ./verdict { Turnout }

// They were a member when the meeting began, or have been admitted since.
pub spec fn is_member_after(people: Roll, log: [Entry], person: PersonId) -> Bool {
  listed = people.get(person) else return false
  listed.is_member or log.any(entry => entry.event == :movement(:admission(person)))
}

pub spec fn members_after(people: Roll, log: [Entry]) -> Int {
  people.keys().count(person => is_member_after(people, log, person))
}

// Nobody has been added, dropped, moved or renamed, and those who were admitted are members.
pub spec fn is_roll_after(people: Roll, log: [Entry], after: Roll) -> Bool {
  after.keys() == people.keys() and every id, person in people {
    after.get(id) == some(Person { ..person, is_member: is_member_after(people, log, id) })
  }
}

// Someone is present if they've arrived and haven't left since.
pub spec fn is_present(log: [Entry], person: PersonId) -> Bool {
  last = log.last() else return false
  match last.event {
    :movement(:arrival(who)) if who == person => true
    :movement(:departure(who)) if who == person => false
    else => is_present(log[..log.size - 1], person)
  }
}

// A member's proxy is held by whoever they last gave it to, unless they've revoked it since.
pub spec fn holder_of(log: [Entry], member: PersonId) -> PersonId? {
  last = log.last() else return none
  match last.event {
    :movement(:proxy(proxy)) if proxy.member == member => some(proxy.holder)
    :movement(:revocation(who)) if who == member => none
    else => holder_of(log[..log.size - 1], member)
  }
}

// How someone may vote once everything in `log` has happened.
pub spec fn right_to_vote(
  people: Roll,
  log: [Entry],
  allows_proxies: Bool,
  person: PersonId,
) -> Presence? {
  if not is_member_after(people, log, person) { return none }
  if is_present(log, person) { return some(:in_person) }
  if allows_proxies and holder_of(log, person) is some(holder) and is_present(log, holder) {
    return some(:by_proxy(holder))
  }

  none
}

pub spec fn eligible_count(people: Roll, log: [Entry], allows_proxies: Bool) -> Int {
  people.keys().count(person => right_to_vote(people, log, allows_proxies, person) is not none)
}

// At some point in `log`, that many were members and that many could vote. At its start, nobody
// could.
pub spec fn had_turnout(
  people: Roll,
  log: [Entry],
  allows_proxies: Bool,
  turnout: Turnout,
) -> Bool {
  any end in 0..=log.size {
    members_after(people, log[..end]) == turnout.members
      and eligible_count(people, log[..end], allows_proxies) == turnout.eligible
  }
}

// They're the highest attendance for each size that the roll had.
pub spec fn are_peaks(people: Roll, log: [Entry], allows_proxies: Bool, peaks: [Turnout]) -> Bool {
  every peak in peaks { had_turnout(people, log, allows_proxies, peak) }
    and every end in 0..=log.size {
      any peak in peaks {
        members_after(people, log[..end]) == peak.members
          and eligible_count(people, log[..end], allows_proxies) <= peak.eligible
      }
    }
}
