// Labels people for the team. What visitors see doesn't depend on these.
import ./calendar
import ./contradictions { Review }
import ./family { Family, PersonId, Year }
import ./privacy

// Why someone is public or hidden.
pub table Standing    | is_public: Bool {
  dead                | true
  born_long_ago       | true
  may_be_living       | false
  dated_by_the_hidden | false
  in_doubt            | false
}

pub fn of(kin: Family, review: Review, this_year: Year) -> Map<PersonId, Standing> {
  public = privacy.public_ids(kin, review, this_year)
  held_back = privacy.cleared(review.undisputed, this_year).difference(public)
  var found = Map<PersonId, Standing>()
  for id, person in review.undisputed.people {
    found[id] = standing(
      is_public: public.has(id),
      is_dead: person.death is not none,
      is_doubted: privacy.is_in_doubt(review, id, this_year) or held_back.has(id),
      is_old: calendar.is_long_ago(review.ranges.latest.years.at(id), this_year),
    )
  }

  found
}

table standing(is_public: Bool, is_dead: Bool, is_doubted: Bool, is_old: Bool) -> Standing {
  true  | true  | _     | _     => :dead
  true  | false | _     | _     => :born_long_ago
  false | _     | true  | _     => :in_doubt
  false | _     | false | true  => :dated_by_the_hidden
  false | _     | false | false => :may_be_living
}
