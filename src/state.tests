// These tests break each rule in `State.rules` on purpose. The mutations never do, so nothing else
// would notice if a rule were weakened or removed. The same works for a rule that you add.
import ./family { family_of, undated }
import ./links
import ./tree { Heading }

// Returns whether the rules let `user_id` make this edit, once Ann has started the tree "t".
fn is_allowed(user_id: Str, role: Int = 0, make_edit: fn(edit State)) -> Bool {
  var before = State {}
  before.save_tree(tx_of("ann"), "t", titled("Tuohy"), "Started the tree")
  var after = copy before, tx = saved_state.fake_tx(user_id, Moment.epoch(), role)
  make_edit(edit after)
  saved_state.run_rules(before, after, edit tx)
  tx.broken_rule is none  // It's an Error, whose text() is the rule's message, or else its name.
}

fn tx_of(user_id: Str) -> saved_state.Tx { saved_state.fake_tx(user_id, Moment.epoch()) }
fn titled(title: Str) -> Tree { Tree { heading: Heading { title } } }

test "only an archivist can set someone else's name" {
  expect is_allowed("ann", current => current.names.put("ann", "Ann"))
  expect not is_allowed("bo", current => current.names.put("ann", "Ann"))
  expect is_allowed("bo", Role.archivist.rank(), current => current.names.put("ann", "Ann"))
}

test "every change to a tree is in its history, under its author's name" {
  expect is_allowed(
    "bo",
    current => current.save_tree(tx_of("bo"), "t", titled("Toohey"), "Renamed"),
  )
  expect not is_allowed("bo", current => current.record(tx_of("ann"), "t", "Renamed"))
  expect not is_allowed("bo", current => current.trees.put("t", Private(center, titled("Toohey"))))
}

test "a tree's history is never rewritten" {
  forged = Event { author_id: "ann", at: Moment.epoch(), summary: Private(center, Text("Nothing")) }
  expect not is_allowed("ann", current => current.history.put(("t", 1), forged))
  expect not is_allowed("ann", current => current.history.remove(("t", 1)))
}

test "a tree can't hold an unsound link" {
  people = List.filled(4, undated())
  expect links.are_sound(family_of(people, [(1, 3), (2, 3), (3, 1)]))
  expect not links.are_sound(family_of(people, [each((1, 1), (1, 5), (5, 1))]))
  expect not links.are_sound(family_of(people, [(1, 2), (1, 2)]))
  expect not links.are_sound(family_of(people, [(1, 4), (2, 4), (3, 4)]))
}
