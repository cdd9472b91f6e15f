// Who is a member and who is in the hall at one moment, which proxies are in force, and so who can
// vote.
import ./roll { PersonId, Roll, is_member, member_count }

// With no `max_per_holder`, one person can hold any number of proxies.
pub data ProxyRules { max_per_holder: Size?, holder_must_be_member: Bool }

pub data Proxy { member: PersonId, holder: PersonId }

pub type Movement =
  | arrival(PersonId)
  | departure(PersonId)
  | proxy(Proxy)
  | revocation(PersonId)
  // A guest becomes a member, whether or not they're present.
  | admission(PersonId)

// Each message follows the name of the person that it's about.
pub table Reason  | message: Str {
  already_present | "is already present"
  not_present     | "can't leave without being present"
  has_no_vote     | "isn't a member, so has no vote to give by proxy"
  own_proxy       | "can't hold their own proxy"
  second_proxy    | "has already given a proxy, which has to be revoked first"
  not_a_member    | "isn't a member, and only members may hold proxies"
  holds_too_many  | "would hold more proxies than the rules allow"
  no_proxy        | "has no proxy to revoke"
  already_member  | "is already a member, so can't be admitted"
}

pub data Refusal { person: PersonId, reason: Reason }

pub type Hall {
  // Those who have been admitted by now are members here.
  pub readonly people: Roll,
  pub readonly rules: ProxyRules,
  pub readonly present: Set<PersonId>,
  // The holder of each member's proxy. It's kept while the member is present, but isn't counted.
  pub readonly holders: Map<PersonId, PersonId>,
}
  // Every proxy in force is one that the community's rules allow.
  claim every member, holder in @holders {
    is_member(@people, member)
      and member != holder
      and (is_member(@people, holder) or not @rules.holder_must_be_member)
  }
  claim if @rules.max_per_holder is some(most) {
    every person: PersonId { @holders.values().count(holder => holder == person) <= most }
  }

pub fn Hall.new(take people: Roll, rules: ProxyRules) -> Hall {
  Hall { people, rules, present: Set(), holders: Map() }
}

pub spec fn Hall.allows(self, movement: Movement) -> Bool {
  match movement {
    :arrival(person) => not @present.has(person)
    :departure(person) => @present.has(person)
    :proxy(proxy) => @proxy_refusal(proxy) is none
    :revocation(person) => @holders.has(person)
    :admission(person) => not is_member(@people, person)
  }
}

pub fn Hall.apply(edit self, movement: Movement) {
  claim succeeds == (old self).allows(movement)
  claim if fails { identical(self, old self) }

  match movement {
    :arrival(person) => {
      if @present.has(person) { fail Refusal { person, reason: :already_present } }
      @present.add(person)
    }
    :departure(person) => {
      if not @present.has(person) { fail Refusal { person, reason: :not_present } }
      @present.swap_remove(person)
    }
    :proxy(proxy) => {
      if @proxy_refusal(proxy) is some(refusal) { fail refusal }
      @holders[proxy.member] = proxy.holder
    }
    :revocation(person) => {
      if not @holders.has(person) { fail Refusal { person, reason: :no_proxy } }
      _ = @holders.swap_remove(person)
    }
    :admission(person) => {
      if is_member(@people, person) { fail Refusal { person, reason: :already_member } }
      @people[person].is_member = true
    }
  }
}

fn Hall.proxy_refusal(self, proxy: Proxy) -> Refusal? {
  Proxy { member, holder } = proxy
  if not is_member(@people, member) { return Refusal { person: member, reason: :has_no_vote } }
  if member == holder { return Refusal { person: member, reason: :own_proxy } }
  if @holders.has(member) { return Refusal { person: member, reason: :second_proxy } }
  if @rules.holder_must_be_member and not is_member(@people, holder) {
    return Refusal { person: holder, reason: :not_a_member }
  }

  // A suspended proxy counts toward the limit, since it comes back as soon as its member leaves.
  if @rules.max_per_holder is some(most) and @holders.count((_, other) => other == holder) >= most {
    return Refusal { person: holder, reason: :holds_too_many }
  }

  none
}

pub type Presence = in_person | by_proxy(PersonId)

// Returns how this person would vote now, or none if they couldn't.
pub fn Hall.presence(self, person: PersonId, allows_proxies: Bool) -> Presence? {
  // Only members vote.
  claim if result is not none { @people.has(person) and @people[person].is_member }

  // A member who is there always votes in person, so their proxy is suspended.
  claim (result is some(:in_person)) == (is_member(@people, person) and @present.has(person))

  // A proxy counts exactly when the subject allows it, its member is away and its holder is there.
  claim every holder: PersonId {
    (result == some(:by_proxy(holder)))
      == (allows_proxies
        and is_member(@people, person)
        and not @present.has(person)
        and @holders.get(person) == some(holder)
        and @present.has(holder))
  }

  if not is_member(@people, person) { return none }
  if @present.has(person) { return :in_person }
  holder = try @holders.get(person)
  if allows_proxies and @present.has(holder) { :by_proxy(holder) } else { none }
}

// The members who are entitled to vote. Since it's a map, nobody can be in it twice.
pub type Electorate = Map<PersonId, Presence>

// Every proxy that's counted is held by someone who may hold it, and nobody casts too many.
pub spec fn obeys_proxy_rules(
  rules: ProxyRules,
  voters: Electorate,
  is_on_roll: fn(PersonId) -> Bool,
) -> Bool {
  every member, presence in voters {
    if presence is :by_proxy(holder) {
      holder != member and (is_on_roll(holder) or not rules.holder_must_be_member)
    }
  }
    and if rules.max_per_holder is some(most) {
      every holder: PersonId {
        voters.values().count(presence => presence == :by_proxy(holder)) <= most
      }
    }
}

pub fn Hall.electorate(self, allows_proxies: Bool) -> Electorate {
  claim every person: PersonId { result.get(person) == @presence(person, allows_proxies) }

  // However many proxies there are, there are never more votes than members.
  claim result.size <= member_count(@people)

  var voters = Map<PersonId, Presence>()
  for person, _ in @people {
    invariant voters.size + _rest.entry_list().count(entry => entry.value.is_member)
      <= member_count(@people)

    if @presence(person, allows_proxies) is some(presence) { voters[person] = presence }
  }

  voters
}

pub proof fn electorate_obeys_proxy_rules(hall: Hall, allows_proxies: Bool, voters: Electorate) {
  require every person: PersonId { voters.get(person) == hall.presence(person, allows_proxies) }

  claim obeys_proxy_rules(hall.rules, voters, person => is_member(hall.people, person))

  prove every holder: PersonId {
    voters.values().count(presence => presence == :by_proxy(holder))
      <= hall.holders.values().count(other => other == holder)
  } by {
    casts_no_more_than_held(voters, hall.holders, holder)
  }
}

proof fn casts_no_more_than_held(
  voters: Electorate,
  holders: Map<PersonId, PersonId>,
  holder: PersonId,
) {
  require every member, presence in voters {
    if presence == :by_proxy(holder) { holders.get(member) == some(holder) }
  }

  claim voters.values().count(presence => presence == :by_proxy(holder))
    <= holders.values().count(other => other == holder)

  cast = voters.entry_list().filter(entry => entry.value == :by_proxy(holder))
  held = holders.entry_list().filter(entry => entry.value == holder)
  pigeonhole(cast, entry => entry.key, held.map(entry => entry.key))
}
