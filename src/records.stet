// Entering and correcting people and their parent links.
import calls { Edit, Seen }
import server/backend { After, Tx, User }
import ./access
import ./calendar
import ./family { Family, Link, Person, PersonId, Source }
import ./ids
import ./links
import ./state { State }
import ./tree { Tree, max_people }
import ./wording

// Whom to link a new person to, and the source for those links.
pub data Relatives { parents: List<PersonId> = [], child: PersonId? = none, source: Source = "" }

// Returns their id.
export mutation add_person(
  _user: User,
  tree_id: Text,
  relatives: Relatives,
  person: Person,
) -> After<NewPerson, PersonId> {
  After(NewPerson { tree_id, id: ids.for_person(), person, relatives })
}

data NewPerson { tree_id: Text, id: PersonId, person: Person, relatives: Relatives }

NewPerson is backend.Change {
  fn save(self, user: User, edit db: State, edit tx: Tx) -> PersonId {
    saved = access.working_tree(db, user, @tree_id)
    check_years(@person, tx.now)
    if saved.kin.people.size >= max_people {
      fail calls.invalid("This tree is full. Start another for this branch of the family.")
    }

    var kin = copy saved.kin
    kin.people[@id] = @person
    Relatives { parents, child, source } = @relatives
    for parent in parents { links.add(edit kin, Link { parent, child: @id, source }) }
    if child is some(id) { links.add(edit kin, Link { parent: @id, child: id, source }) }
    db.save_tree(tx, @tree_id, Tree { ..saved, kin }, "Added {@person.name}")
    @id
  }
}

export mutation edit_person(
  user: User,
  edit db: State,
  edit tx: Tx,
  tree_id: Text,
  id: PersonId,
  change: Edit<Person>,
) -> Person {
  saved = access.working_tree(db, user, tree_id)
  before = links.person(saved.kin, id)
  after = change.over(before)
  if after == before { return after }
  check_years(after, tx.now)
  var kin = copy saved.kin
  kin.people[id] = after
  db.save_tree(tx, tree_id, Tree { ..saved, kin }, wording.correction(before, after))
  after
}

fn check_years(person: Person, now: Moment) {
  years = [person.birth.earliest, person.birth.latest, person.death_year()]
  for entered in years {
    if entered is some(year) and year > calendar.year_of(now) {
      fail calls.invalid("The year {year} hasn't come yet.")
    }
  }
}

// All that goes when a person is removed.
pub data Entry { id: PersonId, person: Person, links: List<Link> }

pub fn entry(kin: Family, id: PersonId) -> Entry {
  Entry { id, person: links.person(kin, id), links: links.of_person(kin, id) }
}

export mutation remove_person(
  user: User,
  edit db: State,
  edit tx: Tx,
  tree_id: Text,
  seen: Seen<Entry>,
) {
  saved = access.working_tree(db, user, tree_id)
  current = entry(saved.kin, seen.value.id)
  seen.check_unchanged(current)
  var kin = copy saved.kin
  links.remove_person(edit kin, current.id)
  db.save_tree(tx, tree_id, Tree { ..saved, kin }, "Removed {current.person.name}")
}

export mutation add_link(user: User, edit db: State, edit tx: Tx, tree_id: Text, link: Link) {
  saved = access.working_tree(db, user, tree_id)
  var kin = copy saved.kin
  links.add(edit kin, link)
  db.save_tree(tx, tree_id, Tree { ..saved, kin }, "Linked {describe(kin, link)}")
}

export mutation remove_link(
  user: User,
  edit db: State,
  edit tx: Tx,
  tree_id: Text,
  seen: Seen<Link>,
) {
  saved = access.working_tree(db, user, tree_id)
  Link { parent, child, .. } = seen.value
  var kin = copy saved.kin
  position = kin.links.find_where(link => link.parent == parent and link.child == child)
    else fail calls.not_found("That link has already been removed.")
  seen.check_unchanged(kin.links.remove(position))
  db.save_tree(tx, tree_id, Tree { ..saved, kin }, "Unlinked {describe(kin, seen.value)}")
}

fn describe(kin: Family, link: Link) -> Text {
  "{links.person(kin, link.parent).name} as a parent of {links.person(kin, link.child).name}"
}
