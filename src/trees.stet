// The team's list of trees, and starting a new one.
import calls { Edit }
import fields
import server/backend { After, Now, Tx, User }
import ./access
import ./account
import ./calendar
import ./contradictions
import ./gedcom/writing
import ./ids
import ./privacy
import ./publication { Stage }
import ./state { State }
import ./tree { Heading, Tree }

pub data ListedTree {
  key id: Text,
  title: Text,
  district: Text,
  people_count: Int,
  hidden_count: Int,
  contradiction_count: Int,
  stage: Stage,
}

pub ListedTree is fields.Fields

export query list(user: User, db: State, now: Now) -> List<ListedTree> {
  this_year = calendar.year_of(now)

  // The trees wouldn't all fit in a request's memory, so each is dropped before the next is opened.
  db.trees.all().keys().map(id => {
    saved = access.working_tree(db, user, id)
    review = contradictions.review(saved.kin, this_year)
    ListedTree {
      id,
      title: saved.heading.title,
      district: saved.heading.district,
      people_count: saved.kin.people.size,
      hidden_count: saved.kin.people.size - privacy.public_ids(saved.kin, review, this_year).size,
      contradiction_count: review.contradictions.size,
      stage: publication.stage_of(db, id),
    }
  })
}

// Returns the new tree's id.
export mutation start(_user: User, heading: Heading) -> After<NewTree, Text> {
  After(NewTree { id: ids.for_tree(), heading })
}

data NewTree { id: Text, heading: Heading }

NewTree is backend.Change {
  fn save(self, _user: User, edit db: State, edit tx: Tx) -> Text {
    db.save_tree(tx, @id, Tree { heading: @heading }, "Started the tree")
    @id
  }
}

export mutation describe(
  user: User,
  edit db: State,
  edit tx: Tx,
  id: Text,
  change: Edit<Heading>,
) -> Heading {
  saved = access.working_tree(db, user, id)
  heading = change.over(saved.heading)
  if heading != saved.heading {
    db.save_tree(tx, id, Tree { ..saved, heading }, "Edited the title, district or introduction")
  }

  heading
}

// The current records as a GEDCOM file, including the living.
export query download(user: User, db: State, id: Text) -> Text {
  writing.of_records(access.working_tree(db, user, id).kin)
}

pub data ListedEvent { key number: Int, author: Text, at: Moment, summary: Text }

// `next` is what to pass as `before` for the following page, if there is one.
pub data History { items: List<ListedEvent>, next: Text? }

// Gives the newest events first.
export query history(user: User, db: State, tree_id: Text, before: Text?) -> History {
  newest_first = db.history.all().under(tree_id).reversed()
  page = newest_first.page(before else "", 50, (key, event) => ListedEvent {
    number: key.1,
    author: account.name_of(db, event.author_id),
    at: event.at,
    summary: access.open(user, event.summary),
  })

  History { items: page.items, next: page.next }
}
