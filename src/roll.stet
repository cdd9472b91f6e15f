// The members, and anyone else who comes to the assembly.

pub type PersonId = distinct Int

// Someone who isn't a member has no vote, but may be allowed to hold a proxy.
pub data Person { name: Text, is_member: Bool }

pub type Roll = Map<PersonId, Person>

pub fn member_count(people: Roll) -> Size { people.count((_, person) => person.is_member) }

pub fn is_member(people: Roll, id: PersonId) -> Bool {
  people.get(id) is some(person) and person.is_member
}
