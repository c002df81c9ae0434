// All that visitors get of a released tree.
import ./chart { Chart }
import ./contradictions
import ./family { Year }
import ./privacy { is_safe }
import ./tree { Heading, Tree }

pub data Exhibit { heading: Heading, chart: Chart }

// This is none if nobody is public, since even the title would give the family away.
pub fn of(released: Tree, working: Tree, this_year: Year) -> Exhibit? {
  claim if result is some(shown) { shown.has_only_the_safe(released, working, this_year) }

  public = privacy.visible(released.kin, working.kin, this_year)
  if public.people.size == 0 { return none }

  // The years are narrowed afresh with the hidden gone, so that none is inferred from them.
  review = contradictions.review(public, this_year)
  Exhibit { heading: released.heading, chart: chart.of(public, review, this_year) }
}

pub spec fn Exhibit.has_only_the_safe(
  self,
  released: Tree,
  working: Tree,
  this_year: Year,
) -> Bool {
  every figure in @chart.figures {
    released.kin.people.get(figure.id)?.name == figure.name
      and is_safe(released.kin, figure.id, this_year)
      and is_safe(working.kin, figure.id, this_year)
  }
    and every descent in @chart.descents {
      @chart.has(descent.parent) and @chart.has(descent.child)
    }
}
