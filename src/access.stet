// Who may see and do what. Queries and mutations get their rows from these functions, and don't
// test the user themselves.
import calls
import server/backend { User }
import server/private_rows { Private }
import ./state { State }
import ./tree { Tree }

// Everyone who has an account is on the team, and the whole team shares every tree. A visitor has
// no User to pass.
pub fn open<T: Copy + Owned>(_user: User, stored: Private<T>) -> T {
  stored.read(private_rows.read_as(stored.owner)) else never
}

// Every tree, with its id.
pub fn all_trees(db: State, user: User) -> List<(Text, Tree)> {
  db.trees.all().map(row => (row.key(), open(user, row.value())))
}

pub fn working_tree(db: State, user: User, id: Str) -> Tree {
  open(
    user,
    db.trees.get(id) else fail calls.not_found("That tree isn't here. It may have been deleted."),
  )
}
