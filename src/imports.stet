// Looking a GEDCOM file over, and making a new tree of it.
import calls { Upload }
import server/backend { After, Now, Tx, User }
import ./access
import ./calendar
import ./contradictions
import ./gedcom/reading
import ./gedcom/report { Skipped, Warning }
import ./ids
import ./state { State }
import ./tree { Heading, Tree }

pub data Summary {
  people_count: Int,
  link_count: Int,
  contradiction_count: Int,
  warnings: List<Warning>,
  skipped: List<Skipped>,
}

// This saves nothing. It's only a mutation because a query can't take a file.
export mutation look_over(_user: User, now: Now, file: Upload<20_000_000>) -> Summary {
  safe to repeat

  this_year = calendar.year_of(now)
  found = reading.read(file.bytes, this_year)
  Summary {
    people_count: found.kin.people.size,
    link_count: found.kin.links.size,
    contradiction_count: contradictions.review(found.kin, this_year).contradictions.size,
    warnings: found.warnings,
    skipped: found.skipped,
  }
}

// Returns the new tree's id.
export mutation confirm(
  _user: User,
  now: Now,
  file: Upload<20_000_000>,
  heading: Heading,
) -> After<ImportedTree, Text> {
  kin = reading.read(file.bytes, calendar.year_of(now)).kin
  After(ImportedTree { id: ids.for_tree(), tree: Tree { heading, kin: ids.given_to(kin) } })
}

data ImportedTree { id: Text, tree: Tree }

ImportedTree is backend.Change {
  fn save(self, _user: User, edit db: State, edit tx: Tx) -> Text {
    claim succeeds and db.trees.get(@id) is some(stored) and access.inside(stored) == @tree
    claim every id: Text {
      if id != @id or (old db).trees.has(id) { db.trees.get(id) == (old db).trees.get(id) }
    }

    claim every id: Text { db.releases.get(id) == (old db).releases.get(id) }
    claim db.revision(@id) == (old db).revision(@id) + 1

    if db.trees.has(@id) { panic("a random id is never drawn twice") }
    people = @tree.kin.people.size.with_noun("person", "people")
    db.save_tree(tx, @id, @tree, "Imported {people} from a GEDCOM file")
    @id
  }
}
