// A family as the page draws it. Visitors get these too, so they have no sources and no notes.
import ./births
import ./contradictions { Review }
import ./family { Birth, Family, Name, Person, PersonId, Span, Year }
import ./limits { Years, far }

pub data Figure {
  key id: PersonId,
  name: Text,
  second_name: Name?,
  place: Text,
  born: Span,
  is_inferred: Bool,  // Whether `born` says more than this person's own bracket does.
  is_dead: Bool,
  died: Year?,
}

pub spec fn Figure.depicts(self, person: Person) -> Bool {
  @name == person.name
    and @second_name == person.second_name
    and @place == person.place
    and if person.death is some(death) {
      @is_dead and @died == death.year
    } else {
      not @is_dead and @died is none
    }
}

// Years that are marked as worked out lie inside the bracket that was entered, and rule out one
// that it allows. Any others are that bracket.
spec fn Figure.keeps_to(self, entered: Birth, this_year: Year) -> Bool {
  if @is_inferred {
    starts_later = @born.earliest is some(first) and entered.allows(first - 1)
    ends_sooner = @born.latest is some(last) and last < this_year and entered.allows(last + 1)
    (starts_later or ends_sooner) and every year: Int {
      if year <= this_year and @born.has(year) { entered.allows(year) }
    }
  } else {
    every year: Int { @born.has(year) == entered.allows(year) }
  }
}

pub data Descent { parent: PersonId, child: PersonId }

// The eldest come first.
pub data Chart { figures: List<Figure>, descents: List<Descent> }

pub spec fn Chart.has(self, id: PersonId) -> Bool {
  any it in @figures { it.id == id }
}

pub spec fn Chart.has_nobody_twice(self) -> Bool {
  every i, one in @figures {
    every j, other in @figures { i == j or one.id != other.id }
  }
}

pub spec fn Chart.allows(self, years: Years) -> Bool {
  every it in @figures { it.born.has(years.at(it.id)) }
}

pub spec fn Chart.starts_at(self, years: Years) -> Bool {
  every it in @figures {
    if it.born.earliest is some(first) {
      years.at(it.id) == first
    } else {
      years.at(it.id) <= -far / 2
    }
  }
}

pub spec fn Chart.ends_at(self, years: Years, this_year: Year) -> Bool {
  every it in @figures {
    years.at(it.id) == min(it.born.latest else this_year, this_year)
  }
}

pub spec fn Chart.joins(self, parent: PersonId, child: PersonId) -> Bool {
  any it in @descents { it.parent == parent and it.child == child }
}

pub fn of(kin: Family, review: Review, this_year: Year) -> Chart {
  claim every it in result.figures { kin.people.get(it.id) is some(person) and it.depicts(person) }
  claim every id, _ in kin.people { result.has(id) }
  claim result.has_nobody_twice()
  claim every it in result.descents {
    any link in kin.links { link.parent == it.parent and link.child == it.child }
  }

  claim every link in kin.links { result.joins(link.parent, link.child) }
  claim if births.has_every_fit(review.ranges, kin, this_year) {
    every years: Years {
      if births.fits(years, kin, this_year) { result.allows(years) }
    }
  }

  claim if review.has_possible_ends(kin, this_year) {
    every it in result.figures {
      kin.people.get(it.id) is some(person) and it.keeps_to(person.birth, this_year)
    }
  }

  claim if review.contradictions.is_empty() and review.has_possible_ends(kin, this_year) {
    result.starts_at(review.ranges.earliest.years)
      and result.ends_at(review.ranges.latest.years, this_year)
  }

  var figures = kin.people.map((id, person) => figure(id, person, review, this_year))
  figures.sort_by(it => (it.born.last_year(this_year), it.born.earliest else 0, it.name[..]))
  Chart {
    figures,
    descents: kin.links.map(link => Descent { parent: link.parent, child: link.child }),
  }
}

fn figure(id: PersonId, person: Person, review: Review, this_year: Year) -> Figure {
  recorded = person.birth.span()

  // A disputed bracket is shown as it was entered, so that the trouble can be seen.
  narrowed = births.span_of(review.ranges, id, this_year)
  is_inferred = not review.disputes(:birth(id)) and not says_the_same(narrowed, recorded, this_year)
  Figure {
    id,
    name: person.name,
    second_name: person.second_name,
    place: person.place,
    born: if is_inferred { narrowed } else { recorded },
    is_inferred,
    is_dead: person.death is not none,
    died: person.death_year(),
  }
}

fn says_the_same(one: Span, other: Span, this_year: Year) -> Bool {
  one.earliest == other.earliest and one.last_year(this_year) == other.last_year(this_year)
}
