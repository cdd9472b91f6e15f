import ./samples { ana, beto, carla, guest, villagers }

const one_each = ProxyRules { max_per_holder: 1, holder_must_be_member: false }

fn gives(member: PersonId, holder: PersonId) -> Movement { :proxy(Proxy { member, holder }) }

fn after(movements: [Movement], rules: ProxyRules = one_each) -> Hall {
  var hall = Hall.new(villagers(), rules)
  for movement in movements { hall.apply(movement) }
  hall
}

test "arriving suspends a proxy, and leaving brings it back" {
  var hall = after([gives(ana, guest), :arrival(guest)])
  expect hall.electorate(true) == Map.of_pairs([(ana, Presence.by_proxy(guest))])
  hall.apply(:arrival(ana))
  expect hall.electorate(true) == Map.of_pairs([(ana, Presence.in_person)])
  hall.apply(:departure(ana))
  expect hall.electorate(true) == Map.of_pairs([(ana, Presence.by_proxy(guest))])
}

test "a proxy stops counting when its holder leaves or it's revoked" {
  ending = each(Movement.departure(beto), Movement.revocation(ana))
  expect after([gives(ana, beto), :arrival(beto), ending]).presence(ana, true) is none
}

test "a proxy doesn't count on a subject that allows none" {
  expect after([gives(ana, beto), :arrival(beto)]).electorate(false).keys() == [beto]
}

test "a proxy can't be passed on, and two absent members can't represent each other" {
  chain = after([gives(ana, beto), gives(beto, carla), :arrival(carla)])
  expect chain.electorate(true).keys() == [beto, carla]
  expect after([gives(ana, beto), gives(beto, ana)]).electorate(true).is_empty()
}

test "the community's limit on proxies includes those that are suspended" {
  movements = [gives(ana, beto), :arrival(ana), gives(carla, beto)]
  expect after(movements) fails Refusal { reason: :holds_too_many, .. }
  expect after(movements, ProxyRules { ..one_each, max_per_holder: none }).holders.size == 2
  expect after([gives(ana, beto)], ProxyRules { ..one_each, max_per_holder: 0 }) fails Refusal {
    reason: :holds_too_many,
    ..,
  }
}

test "the community can keep proxies among its members" {
  strict = ProxyRules { ..one_each, holder_must_be_member: true }
  expect after([gives(ana, guest)], strict) fails Refusal { reason: :not_a_member, .. }
  expect after([gives(ana, beto)], strict).holders.size == 1
}

test "what can't have happened is refused" {
  expect after([:arrival(ana), :arrival(ana)]) fails Refusal { reason: :already_present, .. }
  expect after([:departure(ana)]) fails Refusal { reason: :not_present, .. }
  expect after([gives(guest, ana)]) fails Refusal { reason: :has_no_vote, .. }
  expect after([gives(ana, ana)]) fails Refusal { reason: :own_proxy, .. }
  expect after([gives(ana, beto), gives(ana, carla)]) fails Refusal { reason: :second_proxy, .. }
  expect after([:revocation(ana)]) fails Refusal { reason: :no_proxy, .. }
}

test "an admission makes a guest a member, and isn't an arrival" {
  expect after([:admission(guest)]).electorate(true).is_empty()
  expect after([:arrival(guest), :admission(guest)]).electorate(true).keys() == [guest]
  expect after([:admission(guest), gives(guest, ana), :arrival(ana)]).electorate(true).keys()
    == [ana, guest]
}

test "a guest who holds a proxy still holds it as a member" {
  expect after([gives(ana, guest), :arrival(guest), :admission(guest)]).electorate(true)
    == Map.of_pairs([(ana, Presence.by_proxy(guest)), (guest, Presence.in_person)])
}

test "only a guest can be admitted, and only once" {
  expect after([:admission(guest), :admission(each(ana, guest))]) fails Refusal {
    reason: :already_member,
    ..,
  }
}
