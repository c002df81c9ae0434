// Changes to a family that keep its parent links sound.
import calls
import ./family { Family, Link, Person, PersonId }

// Each link joins two different people of the family. Nobody has over two parents, or one twice.
pub fn are_sound(kin: Family) -> Bool {
  var parents = Map<PersonId, List<PersonId>>()
  for link in kin.links {
    if not kin.people.has(link.parent) or not kin.people.has(link.child) { return false }
    edit known = parents.get_or_insert(link.child, [])
    if link.parent == link.child or known.size == 2 or known.has(link.parent) { return false }
    known.push(link.parent)
  }

  true
}

pub fn person(kin: Family, id: PersonId) -> Person {
  kin.people.get(id) else fail calls.not_found("That person is no longer in this tree.")
}

// This doesn't look at dates, since a link that contradicts them may be the record that's right.
pub fn add(edit kin: Family, take link: Link) {
  (parent, child) = (person(kin, link.parent).name, person(kin, link.child).name)
  if link.parent == link.child { fail calls.invalid("Nobody can be their own parent.") }
  known = kin.links.filter(other => other.child == link.child)
  if known.any(other => other.parent == link.parent) {
    fail calls.invalid("{parent} is already a parent of {child}.")
  }

  if known.size >= 2 {
    fail calls.invalid("{child} already has two parents. Unlink one first.")
  }

  kin.links.push(link)
}

pub fn of_person(kin: Family, id: PersonId) -> List<Link> {
  kin.links.filter(link => link.parent == id or link.child == id)
}

pub fn remove_person(edit kin: Family, id: PersonId) {
  kin.people.retain((other, _) => other != id)
  kin.links.retain(link => link.parent != id and link.child != id)
}
