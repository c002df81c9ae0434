// What visitors browse and search. These queries start from exhibits, which have no hidden people
// to count or to find.
import calls
import text_search
import server/backend { Now }
import ../share/names
import ./access
import ./calendar
import ./chart { Figure }
import ./exhibit { Exhibit }
import ./state { State }
import ./tree { Heading }

pub data ListedFamily { key id: Text, heading: Heading, people_count: Int }

export query families(db: State, now: Now) -> List<ListedFamily> by anyone {
  listed = access.all_exhibits(db, calendar.year_of(now)).map((id, shown) => {
    ListedFamily { id, heading: shown.heading, people_count: shown.chart.figures.size }
  })

  listed.sorted_by(it => text_search.fold(it.heading.title))
}

export query family(db: State, now: Now, id: Text) -> Exhibit by anyone {
  access.exhibit_of(db, id, calendar.year_of(now))
    else fail calls.not_found("That family tree isn't on show.")
}

pub data Hit { tree_id: Text, tree_title: Text, figure: Figure, child_count: Int }

// `hits` has the first of the `total` who match, by name.
pub data Results { hits: List<Hit> = [], total: Int = 0 }

const max_hits = 50
const max_search_bytes = 200

export query search(db: State, now: Now, text: Text) -> Results by anyone {
  if text.is_blank() { return Results {} }
  var hits = List<Hit>()
  for id, shown in access.all_exhibits(db, calendar.year_of(now)) {
    hits.append(hits_in(id, shown, text.first_bytes(max_search_bytes)))
  }

  hits.sort_by(hit => text_search.fold(hit.figure.name))
  Results { hits: hits[..min(hits.size, max_hits)], total: hits.size }
}

fn hits_in(tree_id: Str, shown: Exhibit, text: Str) -> List<Hit> {
  found = shown.chart.figures.filter(it => names.matches("{it.name} {it.place}", text))
  found.map(figure => Hit {
    tree_id,
    tree_title: shown.heading.title,
    figure,
    child_count: shown.chart.descents.count(descent => descent.parent == figure.id),
  })
}
