// What the team has taken back since a release. Visitors lose it at once, and only get what has
// replaced it with the next release.
import ./calendar { is_long_ago }
import ./family { Family, Person, PersonId, Year }
import ./tree { Heading }

// The released people who are hidden until their entry is put back, or is released again.
pub fn taken_back(released: Family, working: Family, this_year: Year) -> Set<PersonId> {
  claim every id: PersonId {
    result.has(id) == is_taken_back(released, working, id, this_year)
  }

  unlinked = children_unlinked(released, working)
  Set.of(released.people.keys().filter(id => {
    (was, now) = (released.people[id], working.people.get(id) else return true)
    now.name != was.name
      or (could_be_living(was, this_year) and (not has_same_dates(was, now) or unlinked.has(id)))
  }))
}

// Whether only a death says that this person isn't living. It may have been a namesake's.
fn could_be_living(person: Person, this_year: Year) -> Bool {
  born_by = min(person.birth.latest else this_year, person.death_year() else this_year)
  person.death is not none and not is_long_ago(born_by, this_year)
}

pub fn has_same_dates(was: Person, now: Person) -> Bool {
  (now.birth.earliest, now.birth.latest) == (was.birth.earliest, was.birth.latest)
    and (now.death is none) == (was.death is none)
    and now.death_year() == was.death_year()
}

// Those who have lost a released link to a parent.
fn children_unlinked(released: Family, working: Family) -> Set<PersonId> {
  claim every id: PersonId {
    result.has(id) == any link in released.links {
      link.child == id and not working.has_record(:link(link.parent, id))
    }
  }

  kept = Set.of(working.links.map(link => (link.parent, link.child)))
  lost = released.links.filter(link => not kept.has((link.parent, link.child)))
  Set.of(lost.map(link => link.child))
}

pub fn heading_left(released: Heading, working: Heading) -> Heading {
  claim is_heading_left(result, released, working)

  var left = copy released
  if working.title != released.title { left.title = "A family tree" }
  if working.district != released.district { left.district = "" }
  if working.introduction != released.introduction { left.introduction = "" }
  left
}

// Blanks each second name and place that the current records don't have.
pub fn without_corrected_words(take shown: Family, working: Family) -> Family {
  for id, edit person in shown.people {
    if working.people.get(id)?.second_name != person.second_name { person.second_name = none }
    if working.people.get(id)?.place != person.place { person.place = "" }
  }

  shown
}

// ## What the rules say

// This entry in the release may be of someone else than the current records now have.
pub spec fn is_taken_back(
  released: Family,
  working: Family,
  id: PersonId,
  this_year: Year,
) -> Bool {
  released.people.get(id) is some(was)
    and not (working.people.get(id) is some(now)
      and now.name == was.name
      and if has_only_a_recent_death(was, this_year) {
        now.birth.earliest == was.birth.earliest
          and now.birth.latest == was.birth.latest
          and now.death is some(death)
          and death.year == was.death?.year
          and every link in released.links {
            if link.child == id { working.has_record(:link(link.parent, id)) }
          }
      })
}

spec fn has_only_a_recent_death(person: Person, this_year: Year) -> Bool {
  person.death is some(death)
    and (if person.birth.latest is some(year) { this_year - year <= 100 })
    and (if death.year is some(year) { this_year - year <= 100 })
}

pub spec fn is_heading_left(shown: Heading, released: Heading, working: Heading) -> Bool {
  is_left(shown.title, released.title, working.title, "A family tree")
    and is_left(shown.district, released.district, working.district, "")
    and is_left(shown.introduction, released.introduction, working.introduction, "")
}

spec fn is_left(shown: Str, released: Str, current: Str, stand_in: Str) -> Bool {
  if released == current { shown == released } else { shown == stand_in }
}
