// What visitors browse and search. These queries start from exhibits, which have no hidden people
// to count or to find.
import calls
import error
import text_search
import server/backend { Now }
import ../share/names { Search }
import ./access
import ./calendar
import ./chart { Figure }
import ./exhibit { Exhibit }
import ./family { PersonId }
import ./gedcom/writing
import ./state { State }
import ./tree { Heading }

// `families` and `search` call this, and so do their claims, so only these would notice a mistake
// in it. `family` and `download` are judged by `access.exhibit_of` itself.
fn on_show(db: State, id: Str, now: Moment) -> Exhibit? {
  claim if result is some(shown) { access.may_show(db, id, shown, calendar.year_of(now)) }
  claim result == access.exhibit_of(db, id, calendar.year_of(now))

  access.exhibit_of(db, id, calendar.year_of(now))
}

pub data ListedFamily { key id: Text, heading: Heading, people_count: Int }

export query families(db: State, now: Now) -> List<ListedFamily> by anyone {
  claim succeeds and every it in result {
    on_show(db, it.id, now) is some(shown)
      and it.heading == shown.heading
      and it.people_count == shown.chart.figures.size
  }

  claim succeeds
    and result.size == access.released_ids(db).count(id => on_show(db, id, now) is not none)

  listed = access.released_ids(db).filter_map(id => {
    shown = try on_show(db, id, now)
    ListedFamily { id, heading: shown.heading, people_count: shown.chart.figures.size }
  })

  listed.sorted_by(it => text_search.fold(it.heading.title))
}

export query family(db: State, now: Now, id: Text) -> Exhibit by anyone {
  claim if succeeds { access.may_show(db, id, result, calendar.year_of(now)) }
  claim if succeeds { access.exhibit_of(db, id, calendar.year_of(now)) == result }
  claim fails == (access.exhibit_of(db, id, calendar.year_of(now)) is none)

  access.exhibit_of(db, id, calendar.year_of(now))
    else fail calls.not_found("That family tree isn't on show.")
}

// What the diagram shows, as a GEDCOM file.
export query download(db: State, now: Now, id: Text) -> Text by anyone {
  claim if succeeds {
    access.exhibit_of(db, id, calendar.year_of(now)) is some(shown)
      and access.may_show(db, id, shown, calendar.year_of(now))
      and result == writing.of_chart(shown.chart)
  }

  claim fails == (access.exhibit_of(db, id, calendar.year_of(now)) is none)

  writing.of_chart(family(db, now, id).chart)
}

// Nothing calls this. It proves that a refusal is the same whatever is saved or asked for, so that
// a hidden tree looks like one that doesn't exist, as a diagram or as a file.
pub fn refusals_are_alike(
  db: State,
  other_db: State,
  now: Now,
  id: Text,
  other_id: Text,
  form: Form,
  other_form: Form,
) -> ProofOnly<Bool> fails nothing {
  claim result

  (one, other) = (refusal(db, now, id, form), refusal(other_db, now, other_id, other_form))
  proof_only(one is none or other is none or identical(one, other))
}

pub type Form = diagram | file
type Refusal = by_the_query(calls.CallError) | by_the_server(error.Error)

fn refusal(db: State, now: Now, id: Text, form: Form) -> Refusal? {
  {
    if form is :diagram { _ = family(db, now, id) } else { _ = download(db, now, id) }
  } catch failure {
    return match failure {
      calls.CallError(reason) => :by_the_query(reason)
      error.Error(reason) => :by_the_server(reason)
    }
  }

  none
}

pub data Hit { tree_id: Text, tree_title: Text, figure: Figure, child_count: Int }

// This person is on show, and so is each child who is counted.
spec fn Hit.is_from(self, shown: Exhibit) -> Bool {
  @tree_title == shown.heading.title
    and shown.chart.figures.has(@figure)
    and @child_count == shown.chart.descents.count(it => it.parent == @figure.id)
}

spec fn Hit.who(self) -> (Text, PersonId) { (@tree_id, @figure.id) }

// `hits` has the first of the `total` who match, by main name.
pub data Results { hits: List<Hit> = [], total: Int = 0 }

const max_hits = 50

export query search(db: State, now: Now, text: Text) -> Results by anyone {
  claim succeeds and every hit in result.hits {
    on_show(db, hit.tree_id, now) is some(shown)
      and hit.is_from(shown)
      and is_match(hit.figure, Search.of_all_trees(text))
  }

  claim succeeds
    and result.total
      == if text.is_blank() {
        0
      } else {
        access.released_ids(db)
          .sum(id => match_count(on_show(db, id, now), Search.of_all_trees(text)))
      }

  claim succeeds and result.hits.size == min(result.total, max_hits)
  claim succeeds and result.hits.all_distinct(Hit.who)

  if text.is_blank() { return Results {} }
  wanted = Search.of_all_trees(text)
  var hits = List<Hit>(), total = 0
  ids = access.released_ids(db)
  for done, id in ids {
    // Each hit is from a tree that's already done, so the next tree can't repeat one.
    invariant every hit in hits {
      ids[..done].has(hit.tree_id)
        and on_show(db, hit.tree_id, now) is some(source)
        and hit.is_from(source)
        and is_match(hit.figure, wanted)
    }

    invariant hits.all_distinct(Hit.who)
    invariant total == ids[..done].sum(it => match_count(on_show(db, it, now), wanted))
    invariant hits.size == min(total, max_hits)

    shown = on_show(db, id, now) else continue
    found = hits_in(id, shown, wanted)
    total += found.size
    hits.append(found)
    hits.sort_by(hit => text_search.fold(hit.figure.name))
    hits.truncate(max_hits)
  }

  Results { hits, total }
}

spec fn match_count(shown: Exhibit?, wanted: Search) -> Int {
  if shown is some(it) { it.chart.figures.count(figure => is_match(figure, wanted)) } else { 0 }
}

fn is_match(figure: Figure, wanted: Search) -> Bool {
  wanted.finds(names.of_person(figure.name, figure.second_name, figure.place))
}

fn hits_in(tree_id: Str, shown: Exhibit, wanted: Search) -> List<Hit> {
  claim every hit in result {
    hit.tree_id == tree_id and hit.is_from(shown) and is_match(hit.figure, wanted)
  }

  claim result.size == shown.chart.figures.count(it => is_match(it, wanted))
  claim if shown.chart.has_nobody_twice() { result.all_distinct(Hit.who) }

  found = shown.chart.figures.filter(it => is_match(it, wanted))
  found.map(figure => Hit {
    tree_id,
    tree_title: shown.heading.title,
    figure,
    child_count: shown.chart.descents.count(descent => descent.parent == figure.id),
  })
}
