// Follows who can vote from one movement to the next. Going through the whole roll after each one
// would be too slow for a large assembly.
import ./hall { Electorate, Hall, Movement, ProxyRules }
import ./roll { Person, PersonId, Roll, member_count }

pub type Headcount {
  pub readonly hall: Hall,
  pub readonly allows_proxies: Bool,
  pub readonly voters: Electorate,
  // The members who have ever given each holder a proxy, even one that has been revoked.
  givers: Map<PersonId, Set<PersonId>>,
}
  claim every person: PersonId {
    @voters.get(person) == @hall.presence(person, @allows_proxies)
  }
  claim every member, holder in @hall.holders {
    @givers.get(holder) is some(members) and members.has(member)
  }

pub fn Headcount.new(take people: Roll, rules: ProxyRules, allows_proxies: Bool) -> Headcount {
  Headcount { hall: Hall.new(people, rules), allows_proxies, voters: Map(), givers: Map() }
}

pub spec fn is_moved(before: Hall, after: Hall, movement: Movement) -> Bool {
  after.people.keys() == before.people.keys()
    and every id, person in before.people {
      after.people.get(id)
        == some(Person { ..person, is_member: person.is_member or movement == :admission(id) })
    }
    and after.rules == before.rules
    and every person: PersonId {
      after.present.has(person) == match movement {
        :arrival(who) if who == person => true
        :departure(who) if who == person => false
        else => before.present.has(person)
      }
    }
    and every person: PersonId {
      after.holders.get(person) == match movement {
        :proxy(proxy) if proxy.member == person => some(proxy.holder)
        :revocation(who) if who == person => none
        else => before.holders.get(person)
      }
    }
}

pub fn Headcount.apply(edit self, movement: Movement) {
  claim if succeeds { is_moved(old @hall, @hall, movement) }
  claim if succeeds {
    member_count(@hall.people)
      == member_count((old @hall).people) + if movement is :admission(_) { 1 } else { 0 }
  }

  @hall.apply(movement)
  if movement is :proxy(proxy) { @givers.get_or_insert(proxy.holder, Set()).add(proxy.member) }

  affected: List<PersonId> = match movement {
    :arrival(person) | :departure(person) => [person] + (@givers.get(person)?.keys() else [])
    :proxy(proxy) => [proxy.member]
    :revocation(member) | :admission(member) => [member]
  }

  for done, person in affected {
    invariant every other: PersonId {
      affected[done..].has(other) or @voters.get(other) == @hall.presence(other, @allows_proxies)
    }

    match @hall.presence(person, @allows_proxies) {
      some(presence) => @voters[person] = presence
      none => _ = @voters.swap_remove(person)
    }
  }
}
