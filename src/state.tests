// These tests break each rule in `State.rules` on purpose. The mutations never do, so nothing else
// would notice if a rule were weakened or removed. The same works for a rule that you add.
import ./helpers/families { born, family_of, undated }
import ./links
import ./tree { Heading }

// Returns whether the rules let `user_id` make this edit, once Ann has started the tree "t".
fn is_allowed(user_id: Str, role: Int = 0, make_edit: fn(edit State)) -> Bool {
  is_allowed_from(started(titled("Tuohy")), user_id, role, make_edit)
}

fn is_allowed_from(before: State, user_id: Str, role: Int, make_edit: fn(edit State)) -> Bool {
  var after = copy before, tx = saved_state.fake_tx(user_id, Moment.epoch(), role)
  make_edit(edit after)
  saved_state.run_rules(before, after, edit tx)
  tx.broken_rule is none  // It's an Error, whose text() is the rule's message, or else its name.
}

fn started(first: Tree) -> State {
  var sample = State {}
  sample.save_tree(tx_of("ann"), "t", first, "Started the tree")
  sample
}

fn released() -> State {
  var sample = started(titled("Tuohy"))
  sample.release(tx_of("ann"), "t")
  sample
}

fn tx_of(user_id: Str) -> saved_state.Tx { saved_state.fake_tx(user_id, Moment.epoch()) }
fn titled(title: Str) -> Tree { Tree { heading: Heading { title } } }

test "only an archivist can set someone else's name" {
  expect is_allowed("ann", current => current.names.put("ann", "Ann"))
  expect not is_allowed("bo", current => current.names.put("ann", "Ann"))
  expect is_allowed("bo", Role.archivist.rank(), current => current.names.put("ann", "Ann"))
}

test "every change to a tree is in its history, under its author's name" {
  expect is_allowed(
    "bo",
    current => current.save_tree(tx_of("bo"), "t", titled("Toohey"), "Renamed"),
  )
  expect not is_allowed("bo", current => current.record(tx_of("ann"), "t", "Renamed"))
  expect not is_allowed("bo", current => current.trees.put("t", Private(center, titled("Toohey"))))
}

test "a tree's history is never rewritten" {
  forged = Event { author_id: "ann", at: Moment.epoch(), summary: Private(center, Text("Nothing")) }
  expect not is_allowed("ann", current => current.history.put(("t", 1), forged))
  expect not is_allowed("ann", current => current.history.remove(("t", 1)))
}

test "a tree can't hold an unsound link" {
  people = List.filled(4, undated())
  expect links.are_sound(family_of(people, [(1, 3), (2, 3), (3, 1)]))
  expect not links.are_sound(family_of(people, [each((1, 1), (1, 5), (5, 1))]))
  expect not links.are_sound(family_of(people, [(1, 2), (1, 2)]))
  expect not links.are_sound(family_of(people, [(1, 4), (2, 4), (3, 4)]))
}

const archivist = Role.archivist.rank()

test "only an archivist releases, withdraws or deletes a tree" {
  role = each(0, archivist)
  expect is_allowed("bo", role, current => current.release(tx_of("bo"), "t")) == (role == archivist)
  expect is_allowed("bo", role, current => current.trees.remove("t")) == (role == archivist)
  expect is_allowed_from(released(), "bo", role, current => current.withdraw(tx_of("bo"), "t"))
    == (role == archivist)
}

test "a tree is only released if its records agree" {
  before = started(Tree { ..titled("Tuohy"), kin: family_of([born(1850), born(1851)], [(1, 2)]) })
  expect not is_allowed_from(before, "bo", archivist, current => current.release(tx_of("bo"), "t"))
}

test "what's released is the tree as it stood" {
  other = Release {
    snapshot: Private(center, titled("Hehir")),
    archivist_id: "bo",
    at: Moment.epoch(),
  }

  expect not is_allowed("bo", archivist, current => current.releases.put(each("t", "u"), other))
}

test "a released tree isn't deleted" {
  expect not is_allowed_from(released(), "bo", archivist, current => current.trees.remove("t"))
}
