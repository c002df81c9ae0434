// What the team does to a tree during a scene.
import calls { Edit, Seen }
import server/scenarios { TestClient }
import ../dossier
import ../family { Person, PersonId }
import ../records { Entry, Relatives }
import ../releases { Edition }
import ../tree { Heading }
import ../trees

pub fn start_tree(member: TestClient, title: Str = "The Tuohys") -> Text {
  member.send(Server.trees.start(Heading { title }))
}

pub fn enter(
  member: TestClient,
  tree_id: Str,
  name: Str,
  person: Person,
  parents: [PersonId] = [],
) -> PersonId {
  member.send(Server.records.add_person(tree_id, Relatives { parents }, Person { ..person, name }))
}

pub fn entry_of(member: TestClient, tree_id: Str, id: PersonId) -> Entry {
  (member.send(Server.dossier.open(tree_id, id)) else never).entry
}

pub fn amend(member: TestClient, tree_id: Str, id: PersonId, change: fn(edit Person)) {
  before = entry_of(member, tree_id, id).person
  var after = copy before
  change(edit after)
  _ = member.send(Server.records.edit_person(tree_id, id, Edit.of(before, after)))
}

pub fn as_it_stands(member: TestClient, tree_id: Str) -> Seen<Edition> {
  revision = member.send(Server.trees.history(tree_id, none)).items[0].number
  Seen.of(Edition { tree_id, revision })
}

pub fn release_now(member: TestClient, tree_id: Str) {
  member.send(Server.releases.release(as_it_stands(member, tree_id)))
}
