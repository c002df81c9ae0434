// All that visitors get of a released tree.
import ./births { fits_link, fits_person }
import ./chart { Chart }
import ./contradictions
import ./family { Family, Person, PersonId, Year }
import ./limits { Years, year_zero }
import ./privacy
import ./retractions
import ./safety { is_safe }
import ./tree { Heading, Tree }

pub data Exhibit { heading: Heading, chart: Chart }

// This is none if nobody is public, since even the title would give the family away.
pub fn of(released: Tree, working: Tree, this_year: Year) -> Exhibit? {
  claim if result is some(shown) {
    retractions.is_heading_left(shown.heading, released.heading, working.heading)
  }

  claim if result is some(shown) { shown.has_only_the_words_of(released) }
  claim if result is some(shown) { shown.has_only_the_words_of(working) }
  claim if result is some(shown) { not shown.chart.figures.is_empty() }
  claim if result is some(shown) { shown.has_only_the_safe(released, working, this_year) }
  claim if result is some(shown) { shown.owes_nothing_to_the_hidden(released.kin, this_year) }
  claim if result is some(shown) { shown.leaves_nothing_out(released.kin, this_year) }
  claim every id: PersonId {
    if safety.must_be_shown(released.kin, working.kin, id, this_year) {
      result is some(shown) and shown.chart.has(id)
    }
  }

  visible = privacy.visible(released.kin, working.kin, this_year)
  if visible.people.size == 0 { return none }
  spec as_released = visible
  public = retractions.without_corrected_words(visible, working.kin)

  // A second name or a place has no bearing on who is safe.
  prove every id, _ in public.people { is_safe(public, id, this_year) } by {
    prove every years: Years {
      if births.fits(years, public, this_year) { births.fits(years, as_released, this_year) }
    }
  }

  // The years are narrowed afresh with the hidden gone, so that none is inferred from them.
  review = contradictions.review(public, this_year)
  drawn = chart.of(public, review, this_year)
  prove every years: Years {
    fits_those_in(drawn, years, released.kin, this_year) == births.fits(years, public, this_year)
  }

  Exhibit { heading: retractions.heading_left(released.heading, working.heading), chart: drawn }
}

// The harm to avoid is that visitors read what nobody released, or what the team has since mended.
// So this has to hold of both versions of a tree.
pub spec fn Exhibit.has_only_the_words_of(self, version: Tree) -> Bool {
  (@heading.title == version.heading.title or @heading.title == "A family tree")
    and (@heading.district == version.heading.district or @heading.district == "")
    and (@heading.introduction == version.heading.introduction or @heading.introduction == "")
    and every figure in @chart.figures {
      version.kin.people.get(figure.id) is some(person)
        and figure.name == person.name
        and (figure.second_name == person.second_name or figure.second_name is none)
        and (figure.place == person.place or figure.place == "")
    }
}

pub spec fn Exhibit.has_only_the_safe(
  self,
  released: Tree,
  working: Tree,
  this_year: Year,
) -> Bool {
  every figure in @chart.figures {
    released.kin.people.get(figure.id) is some(person)
      and working.kin.people.get(figure.id) is some(current)
      and figure.depicts(Person {
        ..person,
        second_name: if person.second_name == current.second_name {
          person.second_name
        } else {
          none
        },
        place: if person.place == current.place { person.place } else { "" },
      })
      and not retractions.is_taken_back(released.kin, working.kin, figure.id, this_year)
      and safety.is_safe_without_the_taken_back(released.kin, working.kin, figure.id, this_year)
      and is_safe(released.kin, figure.id, this_year)
      and is_safe(working.kin, figure.id, this_year)
      and safety.is_surely_safe(working.kin, figure.id, this_year)
      and not safety.is_down_as_living(working.kin, figure.id, this_year)
  }
    and every descent in @chart.descents {
      @chart.has(descent.parent)
        and @chart.has(descent.child)
        and released.kin.has_record(:link(descent.parent, descent.child))
    }
    and @chart.has_nobody_twice()
}

// Take only the records about those who are shown. Those allow no birth year that the chart rules
// out, and they're enough to clear each person in it.
pub spec fn Exhibit.owes_nothing_to_the_hidden(self, kin: Family, this_year: Year) -> Bool {
  every years: Years {
    if fits_those_in(@chart, years, kin, this_year) {
      @chart.allows(years) and every figure in @chart.figures {
        kin.is_dead(figure.id) or this_year - years.at(figure.id) > 100
      }
    }
  }
}

// Each link between those who are shown is drawn, and their records allow both ends of each range.
// A range that was any wider could be hinting at someone hidden.
pub spec fn Exhibit.leaves_nothing_out(self, kin: Family, this_year: Year) -> Bool {
  every link in kin.links {
    if @chart.has(link.parent) and @chart.has(link.child) { @chart.joins(link.parent, link.child) }
  }
    and if births.can_be_true(kin, this_year) {
      any years: Years {
        fits_those_in(@chart, years, kin, this_year) and @chart.starts_at(years)
      }
        and any years: Years {
          fits_those_in(@chart, years, kin, this_year) and @chart.ends_at(years, this_year)
        }
    }
}

// Whether these birth years fit each of the family's records that's only about people in the chart.
pub spec fn fits_those_in(shown: Chart, years: Years, kin: Family, this_year: Year) -> Bool {
  years.at(year_zero) == 0
    and every id, person in kin.people {
      if shown.has(id) { fits_person(years.at(id), person, this_year) }
    }
    and every link in kin.links {
      if shown.has(link.parent) and shown.has(link.child) {
        fits_link(years, link, kin.death_year(link.parent))
      }
    }
}
