// What an archivist decides: releasing a tree, withdrawing it and deleting it.
import calls { Seen }
import server/backend { Staff, Tx, User }
import ./access
import ./births
import ./calendar
import ./family { Family, Year }
import ./state { State }

// A tree as an archivist saw it. Anything that's done to it makes a new revision.
pub data Edition { tree_id: Text, revision: Int }

pub fn edition(db: State, tree_id: Str) -> Edition {
  Edition { tree_id, revision: db.revision(tree_id) }
}

const has_changed = "This tree has changed since you saw it. Look it over, and then try again."

// Returns why this family can't be released, or none if it can.
pub fn obstacle(kin: Family, this_year: Year) -> Str? {
  claim (result is none) == (kin.people.size > 0 and births.can_be_true(kin, this_year))

  if kin.people.size == 0 {
    return "Nobody is in this tree yet, so it can't be released."
  }

  if births.is_consistent(kin, this_year) { return none }
  "This tree can't be released while its records contradict each other."
}

export mutation release(archivist: Staff, edit db: State, edit tx: Tx, seen: Seen<Edition>) {
  // `State.rules` can't see a request, so it doesn't know which revision the archivist saw.
  claim if succeeds {
    seen.value.revision == (old db).history.count_under(seen.value.tree_id)
      and db.releases.get(seen.value.tree_id) is some(made)
      and (old db).trees.get(seen.value.tree_id) == made.snapshot
  }

  id = seen.value.tree_id
  saved = access.working_tree(db, User.of_staff(archivist), id)
  seen.check_unchanged(edition(db, id), has_changed)
  if obstacle(saved.kin, calendar.year_of(tx.now)) is some(reason) { fail calls.invalid(reason) }
  db.release(tx, id)
}

// This takes no Seen, since nothing should delay taking a tree down.
export mutation withdraw(_archivist: Staff, edit db: State, edit tx: Tx, tree_id: Text) {
  claim succeeds and not db.releases.has(tree_id)

  if db.releases.has(tree_id) { db.withdraw(tx, tree_id) }
}

export mutation delete_tree(archivist: Staff, edit db: State, seen: Seen<Edition>) {
  id = seen.value.tree_id
  _ = access.working_tree(db, User.of_staff(archivist), id)
  seen.check_unchanged(edition(db, id), has_changed)
  if db.releases.has(id) {
    fail calls.invalid("Withdraw this tree before you delete it.")
  }

  db.trees.remove(id)
  _ = db.history.remove_range(:under(id))
}
