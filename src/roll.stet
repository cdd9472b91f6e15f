// The members, and anyone else who comes to the assembly.
import ./names

pub type PersonId = distinct Int

// Someone who isn't a member has no vote, but may be allowed to hold a proxy.
pub data Person { name: Text, is_member: Bool }

pub type Roll = Map<PersonId, Person>

pub fn member_count(people: Roll) -> Size { people.count((_, person) => person.is_member) }

pub fn is_member(people: Roll, id: PersonId) -> Bool {
  claim result == (people.has(id) and people[id].is_member)

  people.get(id) is some(person) and person.is_member
}

// Nobody is on the roll under two ids.
pub spec fn has_distinct_names(people: Roll) -> Bool {
  every id, person in people {
    every other_id, other in people {
      if id != other_id { names.key(person.name) != names.key(other.name) }
    }
  }
}

// Returns someone who has the same name as a person above them on the roll.
pub fn listed_twice(people: Roll) -> PersonId? {
  claim (result is none) == has_distinct_names(people)

  var listed = Map<Text, PersonId>()
  for id, person in people {
    invariant every earlier_id, earlier in people {
      _rest.has(earlier_id) or listed.get(names.key(earlier.name)) == some(earlier_id)
    }

    invariant every key, owner in listed {
      people.has(owner) and not _rest.has(owner) and names.key(people[owner].name) == key
    }

    key = names.key(person.name)
    if listed.has(key) { return id }
    listed[key] = id
  }

  none
}

pub fn named(people: Roll, name: Str) -> PersonId? {
  key = names.key(name)
  people.keys().first_where(id => names.key(people[id].name) == key)
}

// Returns those whose names contain every word of the query, in the order of the roll.
pub fn search(people: Roll, query: Str) -> List<PersonId> {
  if query.is_blank() { return people.keys() }
  wanted = names.fold(query)
  people.keys().filter(id => {
    name = names.fold(people[id].name)
    wanted.words().all(word => name.contains(word))
  })
}
