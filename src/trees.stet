// The team's list of trees, and starting a new one.
import codec
import fields
import server/backend { After, Tx, User }
import ./access
import ./state { State }
import ./tree { Heading, Tree }

pub data ListedTree { key id: Text, title: Text, district: Text }

pub ListedTree is fields.Fields

export query list(user: User, db: State) -> List<ListedTree> {
  access.all_trees(db, user).map(((id, saved)) => {
    ListedTree { id, title: saved.heading.title, district: saved.heading.district }
  })
}

// Returns the new tree's id. Visitors will see that, so it's random. One from `tx.new_id` would let
// them count what has been entered.
export mutation start(_user: User, heading: Heading) -> After<NewTree, Text> {
  After(NewTree { id: codec.hex(Random.bytes(8)), heading })
}

data NewTree { id: Text, heading: Heading }

NewTree is backend.Change {
  fn save(self, _user: User, edit db: State, edit _tx: Tx) -> Text {
    db.save_tree(@id, Tree { heading: @heading })
    @id
  }
}
