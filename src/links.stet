// Changes to a family that keep its parent links sound.
import calls
import ./family { Family, Link, Person, PersonId }

// Each link joins two different people of the family. Nobody has over two parents, or one twice.
pub fn are_sound(kin: Family) -> Bool {
  claim result == every position in 0..kin.links.size { is_sound_at(kin, position) }

  var parents = Map<PersonId, List<PersonId>>()
  spec var done = 0
  for link in kin.links {
    invariant every id: PersonId {
      (parents.get(id)?.size else 0) == kin.links[..done].count(it => it.child == id)
    }

    invariant every it in kin.links[..done] {
      parents.get(it.child) is some(found) and found.has(it.parent)
    }

    invariant every id, found in parents {
      found.size <= 2 and every parent in found {
        any it in kin.links[..done] { it.parent == parent and it.child == id }
      }
    }

    invariant every position in 0..done { is_sound_at(kin, position) }

    if not kin.people.has(link.parent) or not kin.people.has(link.child) { return false }
    edit known = parents.get_or_insert(link.child, [])
    if link.parent == link.child or known.size == 2 or known.has(link.parent) { return false }
    known.push(link.parent)
    spec done += 1
  }

  true
}

spec fn is_sound_at(kin: Family, position: Int) -> Bool {
  kin.links.get(position) is some(link)
    and kin.people.has(link.parent)
    and kin.people.has(link.child)
    and link.parent != link.child
    and kin.links[..position].count(it => it.child == link.child) < 2
    and every it in kin.links[..position] { it.parent != link.parent or it.child != link.child }
}

pub fn person(kin: Family, id: PersonId) -> Person {
  kin.people.get(id) else fail calls.not_found("That person is no longer in this tree.")
}

// This doesn't look at dates, since a link that contradicts them may be the record that's right.
pub fn add(edit kin: Family, take link: Link) {
  (parent, child) = (person(kin, link.parent).name, person(kin, link.child).name)
  if link.parent == link.child { fail calls.invalid("Nobody can be their own parent.") }
  known = kin.links.filter(other => other.child == link.child)
  if known.any(other => other.parent == link.parent) {
    fail calls.invalid("{parent} is already a parent of {child}.")
  }

  if known.size >= 2 {
    fail calls.invalid("{child} already has two parents. Unlink one first.")
  }

  kin.links.push(link)
}

pub fn of_person(kin: Family, id: PersonId) -> List<Link> {
  kin.links.filter(link => link.parent == id or link.child == id)
}

pub fn remove_person(edit kin: Family, id: PersonId) {
  kin.people.retain((other, _) => other != id)
  kin.links.retain(link => link.parent != id and link.child != id)
}
