// Who may see and do what. Queries and mutations get their rows from these functions, and don't
// test the user themselves.
import calls
import server/backend { Staff, User }
import server/members { Member }
import server/private_rows { Private }
import ./exhibit { Exhibit }
import ./family { PersonId, Year }
import ./retractions
import ./roles { Role }
import ./safety
import ./state { State }
import ./tree { Tree }

// ## The team

// An export that's only for archivists takes `Staff`. The page asks these what to offer.
pub fn is_archivist(user: User) -> Bool { user.role >= Role.archivist.rank() }
pub fn is_admin(user: User) -> Bool { user.role >= Role.admin.rank() }

// Only an admin may invite anyone above a genealogist, or change a role.
pub fn check_may_give_roles(staff: Staff) {
  if staff.role < Role.admin.rank() { fail calls.forbidden("You aren't allowed to do that.") }
}

// Whose accounts the Team screen offers to change. Stet's `members` refuses the others by itself.
pub fn may_change(staff: Staff, member: Member) -> Bool {
  member.role < staff.role
    or (member.role == staff.role and staff.role >= Role.admin.rank() and member.id != staff.id)
}

// Everyone who has an account is on the team, and the whole team shares every tree. A visitor has
// no User to pass.
pub fn open<T: Copy + Owned>(_user: User, stored: Private<T>) -> T {
  stored.read(private_rows.read_as(stored.owner)) else never
}

pub fn working_tree(db: State, user: User, id: Str) -> Tree {
  open(
    user,
    db.trees.get(id) else fail calls.not_found("That tree isn't here. It may have been deleted."),
  )
}

// ## Visitors

// What a visitor may be given for the tree with this id.
pub spec fn may_show(db: State, id: Str, shown: Exhibit, this_year: Year) -> Bool {
  versions(db, id) is some((released, working))
    and retractions.is_heading_left(shown.heading, released.heading, working.heading)
    and shown.has_only_the_words_of(released)
    and shown.has_only_the_words_of(working)
    and not shown.chart.figures.is_empty()
    and shown.has_only_the_safe(released, working, this_year)
    and shown.owes_nothing_to_the_hidden(released.kin, this_year)
    and shown.leaves_nothing_out(released.kin, this_year)
}

pub spec fn must_show(db: State, id: Str, person: PersonId, this_year: Year) -> Bool {
  versions(db, id) is some((released, working))
    and safety.must_be_shown(released.kin, working.kin, person, this_year)
}

// The tree as it was released, and as it is now.
spec fn versions(db: State, id: Str) -> (Tree, Tree)? {
  (try inside((try db.releases.get(id)).snapshot), try inside(try db.trees.get(id)))
}

pub spec fn inside(stored: Private<Tree>) -> Tree? {
  stored.read(private_rows.read_as(stored.owner))
}

// This is the only way to a tree without a User.
pub fn exhibit_of(db: State, id: Str, this_year: Year) -> Exhibit? {
  claim if result is not none { db.releases.has(id) }
  claim if result is some(shown) { may_show(db, id, shown, this_year) }
  claim every person: PersonId {
    if must_show(db, id, person, this_year) { result is some(shown) and shown.chart.has(person) }
  }

  (snapshot, stored) = ((try db.releases.get(id)).snapshot, try db.trees.get(id))
  released = try snapshot.read(private_rows.read_as(snapshot.owner))
  working = try stored.read(private_rows.read_as(stored.owner))
  exhibit.of(released, working, this_year)
}

// Every tree that may be on show. They wouldn't all fit in a request's memory, so ask for their
// exhibits one at a time.
pub fn released_ids(db: State) -> List<Text> {
  claim every id: Text { result.has(id) == db.releases.has(id) }
  claim result.all_distinct(id => id)

  db.releases.all().keys()
}
