// Finds the records that contradict each other, and narrows birth years from the rest.
import ./births { contradict, fits_records, is_impossible_loop }
import ./family { Family, PersonId, Record, Year }
import ./limits { Limit, Ranges, Years, year_zero }

// What would follow if the records were all true.
pub type Trouble =
  | no_year(person: Int, earliest: Int, latest: Int)
  | not_born_yet(person: Int, earliest: Int)
  | own_ancestor(person: Int)
  | uneven_generations

// Records that can't all be true, though they could be without any one of them.
pub data Contradiction { records: List<Record>, trouble: Trouble }

// `undisputed` is the family without the contradictions' records, and `ranges` comes from that.
pub data Review { contradictions: List<Contradiction>, undisputed: Family, ranges: Ranges }

pub fn review(kin: Family, this_year: Year) -> Review {
  claim result.contradictions.is_empty() == births.can_be_true(kin, this_year)
  claim if result.contradictions.is_empty() { identical(result.undisputed, kin) }
  claim births.has_every_fit(result.ranges, kin, this_year)
  claim if result.contradictions.is_empty() { result.has_possible_ends(kin, this_year) }
  claim births.can_be_true(result.undisputed, this_year)
  claim only_lacks_disputed(result.undisputed, kin, result.contradictions)
  claim every found in result.contradictions { contradict(kin, found.records, this_year) }

  var contradictions = List<Contradiction>(), undisputed = copy kin
  loop {
    invariant every found in contradictions { contradict(kin, found.records, this_year) }
    invariant undisputed.is_part_of(kin)
    invariant only_lacks_disputed(undisputed, kin, contradictions)
    invariant if contradictions.is_empty() {
      identical(undisputed, kin)
    } else {
      not births.can_be_true(kin, this_year)
    }

    match births.narrow(undisputed, this_year) {
      :possible(ranges) => return Review { contradictions, undisputed, ranges }
      :impossible(steps) => {
        proof is_a_loop_of_the_whole(steps, undisputed, kin, this_year)
        found = smallest(kin, steps, this_year)
        undisputed = undisputed.keeping(record => not found.records.has(record))
        contradictions.push(found)
      }
    }
  }
}

// `part` has no death that `whole` lacks, and has each of its births that isn't in dispute.
pub spec fn only_lacks_disputed(part: Family, whole: Family, found: [Contradiction]) -> Bool {
  every id, kept in part.people {
    whole.people.get(id) is some(person)
      and (kept.death is none or kept.death == person.death)
      and (kept.birth == person.birth or any one in found { one.records.has(:birth(id)) })
  }
}

pub spec fn Review.has_possible_ends(self, kin: Family, this_year: Year) -> Bool {
  births.fits(@ranges.earliest.years, kin, this_year)
    and births.fits(@ranges.latest.years, kin, this_year)
}

pub fn Review.disputes(self, record: Record) -> Bool {
  @contradictions.any(found => found.records.has(record))
}

// Whether any of the records in dispute is about this person.
pub fn Review.names(self, id: PersonId) -> Bool {
  claim if @disputes(:birth(id)) { result }

  @contradictions.any(found => found.records.any(record => record.people().has(id)))
}

// A loop can take in innocent records. If a man died before he was born, one loop goes through his
// child as well.
fn smallest(kin: Family, found: [Limit], this_year: Year) -> Contradiction {
  proved require is_impossible_loop(found, kin, this_year)
  claim contradict(kin, result.records, this_year)

  suspects = kin.only(records_in(found))
  var steps = from_its_date(found)
  while smaller_loop(suspects, steps, this_year) is some(fewer) {
    invariant is_impossible_loop(steps, kin, this_year)

    proof is_a_loop_of_the_whole(fewer, suspects, kin, this_year)
    steps = from_its_date(fewer)
  }

  records = records_in(steps)
  prove every years: Years {
    every step in steps {
      if fits_records(years, kin, records, this_year) {
        fits_records(years, kin, step.records, this_year)
      }
    }
  }

  Contradiction { records, trouble: trouble_in(steps) }
}

// Turns a loop so that it starts and ends with its dates, if it has any.
fn from_its_date(steps: [Limit]) -> List<Limit> {
  claim is_permutation(result, steps)

  start = steps.find_where(step => step.from == year_zero) else 0
  steps[start..] + steps[..start]
}

// Tries doing without each record at the loop's ends. The links in between are a chain, which is
// needed whole if its ends are, and to try each of those would be slow.
fn smaller_loop(kin: Family, steps: [Limit], this_year: Year) -> List<Limit>? {
  claim if result is some(fewer) { is_impossible_loop(fewer, kin, this_year) }

  for suspect in records_in(steps[..2] + steps[steps.size - 1..]) {
    others = kin.only(records_in(steps).filter(record => record != suspect))
    if births.narrow(others, this_year) is :impossible(fewer) {
      proof is_a_loop_of_the_whole(fewer, others, kin, this_year)
      return fewer
    }
  }

  none
}

proof fn is_a_loop_of_the_whole(steps: [Limit], part: Family, whole: Family, this_year: Year) {
  require part.is_part_of(whole) and is_impossible_loop(steps, part, this_year)
  claim is_impossible_loop(steps, whole, this_year)
}

// Returns each of their records once, in order.
pub fn records_in(steps: [Limit]) -> List<Record> {
  claim every record: Record {
    result.has(record) == any step in steps { step.records.has(record) }
  }

  Set.of(steps.flat_map(step => step.records)).into_list()
}

fn trouble_in(steps: [Limit]) -> Trouble {
  first = steps[0]
  if first.from != year_zero {
    only_goes_up = steps.all(step => step.gap < 0)
    return if only_goes_up { :own_ancestor(first.from) } else { :uneven_generations }
  }

  earliest = -steps[1..].sum(step => step.gap)
  if first.records.is_empty() { return :not_born_yet(first.to, earliest) }
  :no_year(first.to, earliest, first.gap)
}
