// What the server saves, and the rules that it follows. Rows are held in memory, and each change is
// synced to a log on disk before the reply is sent.
import server/members
import server/private_rows { Private }
import server/saved_state
import server/store
import ./births
import ./calendar
import ./roles { Role }
import ./tree { Tree }

// A form shows the message that follows each `where`.
pub type UserName = Text
  where not it.is_blank() and it.char_count() <= 100, "Enter a name of up to 100 characters."

// The trees name living people, so their rows are private. They all have this owner.
const center = "center"

// A copy of a tree, as it was when an archivist released it. It has the hidden people too, since
// each year may clear more of them.
pub data Release { snapshot: Private<Tree>, archivist_id: Text, at: Moment }

pub data Event { author_id: Text, at: Moment, summary: Private<Text> }

pub type State {
  // By user id. Show these to others, and not email addresses.
  pub names: store.Table<Text, UserName> = store.Table(),
  pub trees: store.Table<Text, Private<Tree>> = store.Table(),  // by id
  pub releases: store.Table<Text, Release> = store.Table(),     // by the tree's id

  // The key is a tree's id and a number, which counts that tree's events from 1.
  pub history: store.Table<(Text, Int), Event> = store.Table(),
}

pub State is store.Tables

pub const database = saved_state.Database<State>.new()

// Users sign in with an email address that they've shown is theirs. Their session is in a cookie.
pub const store_options: saved_state.Options = saved_state.Options {
  members: members.Options {
    token_transport: :cookie,
    names: :confirmed_emails,
    // So that an admin who leaves can be removed by another. Any admin can then demote or disable
    // the rest.
    top_role: Role.admin.rank(),
  },
}

pub State is saved_state.Stored {
  keeps_members = true
  keeps_jobs = true
  staff_role = Role.archivist.rank()  // The lowest rank for an export that takes `Staff`.

  // This runs after every change, whichever mutation, job or sign-up made it. If a rule is broken,
  // nothing is saved. To add a rule, copy one of these, and test it in state.tests.
  fn rules(before: State, after: State, edit tx: saved_state.Tx) {
    // A new table won't compile until it's listed here. Give it a rule, or write `name: _`.
    State { names, trees, releases, history } = after
    is_archivist = tx.role >= Role.archivist.rank()

    only_own_name = names.all_changes(before.names, (member_id, _, _) => member_id == tx.user_id)
    tx.guard_rule("only an archivist can set someone else's name", only_own_name or is_archivist)

    is_recorded = trees.all_changes(before.trees, (id, _, changed) => {
      changed is none or history.count_under(id) > before.history.count_under(id)
    })

    kept_recorded = tx.keeps_rule("every change to a tree is in its history", is_recorded)
    proved require kept_recorded

    is_signed =
      history.all_new_values(before.history, event => event.author_id, id => id == tx.user_id)
    kept_signed = tx.keeps_rule("nobody makes a change in someone else's name", is_signed)
    proved require kept_signed

    is_fixed =
      history.all_changes(before.history, (key, was, _) => was is none or not trees.has(key.0))
    kept_fixed = tx.keeps_rule("a tree's history is never rewritten", is_fixed)
    proved require kept_fixed

    is_decided = releases.all_changes(before.releases, (_, _, _) => is_archivist)
      and trees.all_changes(before.trees, (_, _, changed) => is_archivist or changed is not none)
    kept_decided =
      tx.keeps_rule("only an archivist releases, withdraws or deletes a tree", is_decided)
    proved require kept_decided

    is_consistent = releases.all_new_values(
      before.releases,
      release => release.snapshot,
      snapshot => has_no_contradiction(snapshot, tx.now),
    )
    kept_consistent = tx.keeps_rule("a tree is only released if its records agree", is_consistent)
    proved require kept_consistent

    is_copy = releases.all_changes(before.releases, (id, _, changed) => {
      changed is none or changed?.snapshot == before.trees.get(id)
    })

    kept_copy = tx.keeps_rule("what's released is the tree as it stood", is_copy)
    proved require kept_copy

    is_kept = trees.all_changes(
      before.trees,
      (id, _, changed) => changed is not none or not releases.has(id),
    )
    kept_released = tx.keeps_rule("a released tree isn't deleted", is_kept)
    proved require kept_released
  }
}

pub fn has_no_contradiction(stored: Private<Tree>, now: Moment) -> Bool {
  saved = stored.read(private_rows.read_as(stored.owner)) else never
  births.is_consistent(saved.kin, calendar.year_of(now))
}

// This goes up with everything that's done to the tree.
pub fn State.revision(self, tree_id: Str) -> Int { @history.count_under(tree_id) }

pub fn State.save_tree(edit self, tx: saved_state.Tx, id: Str, take changed: Tree, summary: Str) {
  @trees.put(id, Private(center, changed))
  @record(tx, id, summary)
}

pub fn State.release(edit self, tx: saved_state.Tx, id: Str) {
  snapshot = @trees.get(id) else panic("the caller has just read this tree")
  @releases.put(id, Release { snapshot, archivist_id: tx.user_id, at: tx.now })
  @record(tx, id, "Released the tree")
}

pub fn State.withdraw(edit self, tx: saved_state.Tx, id: Str) {
  @releases.remove(id)
  @record(tx, id, "Withdrew the tree")
}

fn State.record(edit self, tx: saved_state.Tx, tree_id: Str, summary: Str) {
  event = Event { author_id: tx.user_id, at: tx.now, summary: Private(center, Text(summary)) }
  @history.insert((tree_id, @revision(tree_id) + 1), event)
}
