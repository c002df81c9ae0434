// All that the team knows of one person, and why.
import server/backend { Now, User }
import ./access
import ./births
import ./calendar
import ./citations { Citation, cite }
import ./contradictions
import ./family { PersonId }
import ./records { Entry }
import ./state { State }

// The reasons are the records that set each end of their birth years, starting from a date.
pub data Dossier { entry: Entry, earliest_reasons: List<Citation>, latest_reasons: List<Citation> }

// This is none if nobody is chosen, or they've been removed.
export query open(user: User, db: State, now: Now, tree_id: Text, person: PersonId?) -> Dossier? {
  (kin, this_year) = (access.working_tree(db, user, tree_id).kin, calendar.year_of(now))
  id = try person
  if not kin.people.has(id) { return none }
  review = contradictions.review(kin, this_year)
  (earliest, latest) = review.ranges.reasons_for(id, births.limits_of(review.undisputed, this_year))
  Dossier {
    entry: records.entry(kin, id),
    earliest_reasons: contradictions.records_in(earliest).map(record => cite(kin, record)),
    latest_reasons: contradictions.records_in(latest).map(record => cite(kin, record)),
  }
}
