// Follows who can vote from one movement to the next. Going through the whole roll after each one
// would be too slow for a large assembly.
import ./hall { Electorate, Hall, Movement, ProxyRules }
import ./roll { PersonId, Roll }

pub type Headcount {
  pub readonly hall: Hall,
  pub readonly allows_proxies: Bool,
  pub readonly voters: Electorate,
  // The members who have ever given each holder a proxy, even one that has been revoked.
  givers: Map<PersonId, Set<PersonId>>,
}

pub fn Headcount.new(take people: Roll, rules: ProxyRules, allows_proxies: Bool) -> Headcount {
  Headcount { hall: Hall.new(people, rules), allows_proxies, voters: Map(), givers: Map() }
}

pub fn Headcount.apply(edit self, movement: Movement) {
  @hall.apply(movement)
  if movement is :proxy(proxy) { @givers.get_or_insert(proxy.holder, Set()).add(proxy.member) }

  affected: List<PersonId> = match movement {
    :arrival(person) | :departure(person) => [person] + (@givers.get(person)?.keys() else [])
    :proxy(proxy) => [proxy.member]
    :revocation(member) => [member]
  }

  for person in affected {
    match @hall.presence(person, @allows_proxies) {
      some(presence) => @voters[person] = presence
      none => _ = @voters.swap_remove(person)
    }
  }
}
