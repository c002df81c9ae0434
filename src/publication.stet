// What the team is told about a tree's release.
import server/backend { Now, User }
import ./access
import ./account
import ./births
import ./calendar
import ./chart { Figure }
import ./contradictions
import ./exhibit { Exhibit }
import ./family { Family, Person, PersonId, Year }
import ./privacy
import ./releases { Edition }
import ./retractions
import ./state { State }
import ./tree { Heading }

pub type Stage = unreleased | released | changed_since_release

pub fn stage_of(db: State, tree_id: Str) -> Stage {
  release = db.releases.get(tree_id) else return :unreleased
  if db.trees.get(tree_id) == release.snapshot { :released } else { :changed_since_release }
}

pub data LastRelease {
  archivist: Text,
  at: Moment,
  shown_count: Int,
  off_show_count: Int,  // Those whom an edit of their own has taken off show.
}

pub data Status {
  edition: Edition,
  last_release: LastRelease?,
  obstacle: Text?,
  newly_public: List<Figure>,  // Whom a release would show that visitors don't see now.
  altered: List<Figure>,       // Whom they see with another name, second name, place or date.
  kept_hidden: List<Figure>,   // Everyone whom a release wouldn't show yet, eldest first.
  new_heading: Heading?,       // This is none if visitors already see it.
  may_decide: Bool,
}

spec fn Status.lists(self, figure: Figure) -> Bool {
  @newly_public.has(figure) or @altered.has(figure)
}

spec fn Status.depicts(self, id: PersonId, person: Person) -> Bool {
  is_among(@newly_public, id, person)
    or is_among(@altered, id, person)
    or is_among(@kept_hidden, id, person)
}

spec fn is_among(figures: [Figure], id: PersonId, person: Person) -> Bool {
  any figure in figures { figure.id == id and figure.depicts(person) }
}

export query status(user: User, db: State, now: Now, tree_id: Text) -> Status {
  // Anyone in a release may be shown in some year. So the archivist is shown everyone whose names
  // and place visitors don't already see.
  claim if succeeds and access.working_tree(db, user, tree_id) returns saved {
    current = access.exhibit_of(db, tree_id, calendar.year_of(now))
    every id, person in saved.kin.people {
      result.depicts(id, person)
        or (current is some(shown) and is_among(shown.chart.figures, id, person))
    }
  }

  // The archivist is shown just those of whom a release would tell visitors something new.
  claim if succeeds
      and access.working_tree(db, user, tree_id) returns saved
      and exhibit.of(saved, saved, calendar.year_of(now)) is some(next) {
    current = access.exhibit_of(db, tree_id, calendar.year_of(now))
    every figure in next.chart.figures {
      result.lists(figure) != (current is some(shown) and shown.chart.figures.has(figure))
    }
  }

  claim if succeeds
      and access.working_tree(db, user, tree_id) returns saved
      and exhibit.of(saved, saved, calendar.year_of(now)) is some(next) {
    result.new_heading == next.heading
      or access.exhibit_of(db, tree_id, calendar.year_of(now))?.heading == next.heading
  }

  (saved, this_year) = (access.working_tree(db, user, tree_id), calendar.year_of(now))
  on_show = access.exhibit_of(db, tree_id, this_year)
  seen = figures_in(on_show)
  proposed = figures_in(exhibit.of(saved, saved, this_year))
  prove every figure in proposed {
    saved.kin.people.get(figure.id) is some(person) and figure.depicts(person)
  }

  (newly_public, altered) = news_in(proposed, seen)
  Status {
    edition: releases.edition(db, tree_id),
    last_release: db.releases.get(tree_id).map(release => LastRelease {
      archivist: account.name_of(db, release.archivist_id),
      at: release.at,
      shown_count: seen.size,
      off_show_count: count_off_show(
        access.open(user, release.snapshot).kin,
        saved.kin,
        ids_of(seen),
        ids_of(proposed),
        this_year,
      ),
    }),
    obstacle: releases.obstacle(saved.kin, this_year).map(reason => Text(reason)),
    newly_public,
    altered,
    kept_hidden: all_but(proposed, saved.kin, this_year),
    new_heading: if on_show?.heading == saved.heading { none } else { saved.heading },
    may_decide: access.is_archivist(user),
  }
}

// Returns those whom visitors would see anew, and those whom they'd see differently.
fn news_in(proposed: [Figure], seen: [Figure]) -> (List<Figure>, List<Figure>) {
  claim every figure in proposed {
    (result.0.has(figure) or result.1.has(figure)) != seen.has(figure)
  }

  (unseen, ids) = (proposed.filter(figure => not seen.has(figure)), ids_of(seen))
  (unseen.filter(figure => not ids.has(figure.id)), unseen.filter(figure => ids.has(figure.id)))
}

// The rest of the family, as the team sees them.
fn all_but(figures: [Figure], kin: Family, this_year: Year) -> List<Figure> {
  claim every id, person in kin.people {
    is_among(result, id, person) != any figure in figures { figure.id == id }
  }

  ids = ids_of(figures)
  everyone = chart.of(kin, contradictions.review(kin, this_year), this_year).figures
  everyone.filter(figure => not ids.has(figure.id))
}

// This leaves out those whom the release hides anyway, and those who only went with a relative.
fn count_off_show(
  released: Family,
  working: Family,
  seen: Set<PersonId>,
  safe_now: Set<PersonId>,
  this_year: Year,
) -> Int {
  taken_back = retractions.taken_back(released, working, this_year)
  privacy.visible(released, released, this_year).people.count((id, was) => {
    if seen.has(id) { return false }
    taken_back.has(id)
      or (not safe_now.has(id) and not retractions.has_same_dates(was, working.people[id]))
  })
}

fn ids_of(figures: [Figure]) -> Set<PersonId> { Set.of(figures.map(figure => figure.id)) }
fn figures_in(shown: Exhibit?) -> List<Figure> { (shown else return []).chart.figures }

// What would come of releasing a tree now.
pub type Preview = refused(Text) | nobody_public | shown(Exhibit)

export query preview(user: User, db: State, now: Now, tree_id: Text) -> Preview {
  claim if succeeds and access.working_tree(db, user, tree_id) returns saved {
    this_year = calendar.year_of(now)
    can_be_released = saved.kin.people.size > 0 and births.can_be_true(saved.kin, this_year)
    match result {
      :refused(_) => not can_be_released
      :nobody_public => can_be_released and exhibit.of(saved, saved, this_year) is none
      :shown(next) => can_be_released and exhibit.of(saved, saved, this_year) == next
    }
  }

  (saved, this_year) = (access.working_tree(db, user, tree_id), calendar.year_of(now))
  if releases.obstacle(saved.kin, this_year) is some(reason) { return :refused(reason) }
  :shown(exhibit.of(saved, saved, this_year) else return :nobody_public)
}
