// Visitors see these ids, so they're random. A gap in a series, or in the counter that begins
// `tx.new_id()`, would show that something is hidden.
import codec
import ./family { Family, Link, Person, PersonId }

pub fn for_tree() -> Text { codec.hex(Random.bytes(8)) }
pub fn for_person() -> PersonId { PersonId(Random.below(1 << 50) + 1) }

// The same family, with a new id for each person.
pub fn given_to(kin: Family) -> Family {
  var new_ids = Map<PersonId, PersonId>(), people = Map<PersonId, Person>()
  for id, person in kin.people {
    new_ids[id] = for_person()
    people[new_ids[id]] = person
  }

  links = kin.links.map(it => Link { ..it, parent: new_ids[it.parent], child: new_ids[it.child] })
  Family { people, links }
}
