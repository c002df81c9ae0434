import ./helpers/families {
  Correction, Sketch, born, born_between, corrected, dead, family_of, sketched, undated,
}

fn found_in(kin: Family) -> List<Contradiction> { review(kin, 2027).contradictions }

test "a contradiction is traced through someone with no dates, and names no bystander" {
  people = [born_between(1850, 1852), undated(), born(1870), born(1890)]
  [found] = found_in(family_of(people, [(1, 4), (1, 2), (2, 3)])) else panic("there's one")
  expect found.records == [:birth(3), :link(2, 3), :link(1, 2), :birth(1)]
  expect found.trouble == :no_year(3, 1878, 1870)
}

test "a child may be born the year after a parent's death, and no later" {
  father = dead(undated(), 1847)
  expect found_in(family_of([father, born(1848)], [(1, 2)])).is_empty()
  expect found_in(family_of([father, born(1849)], [(1, 2)])) == [
    Contradiction {
      records: [:death(1), :link(1, 2), :birth(2)],
      trouble: :no_year(2, 1849, 1848),
    },
  ]
}

test "a death before a birth doesn't drag in that person's child" {
  kin = family_of([dead(born(1900), 1890), undated()], [(1, 2)])
  expect found_in(kin).map(found => copy found.records) == [[:death(1), :birth(1)]]
}

test "a loop of parents is found with no dates at all" {
  kin = family_of(List.filled(4, undated()), [(1, 2), (2, 3), (3, 1), (3, 4)])
  [found] = found_in(kin) else panic("there's one")
  expect found.trouble is :own_ancestor(1 | 2 | 3)
  expect found.records.size == 3 and not found.records.has(:link(3, 4))
}

test "a parent can also be an ancestor five generations back, but not six" {
  five: List<(Int, Int)> = [(1, 2), (2, 3), (3, 4), (4, 5), (5, 6)]
  people = List.filled(7, undated())
  expect found_in(family_of(people, five + [(1, 6)])).is_empty()
  expect found_in(family_of(people, five + [(6, 7), (1, 7)]))[0].trouble is :uneven_generations
}

test "a child can't be due in the future" {
  expect found_in(family_of([born(2020), undated()], [(1, 2)]))
    == [Contradiction { records: [:link(1, 2), :birth(1)], trouble: :not_born_yet(2, 2034) }]
}

test "separate mistakes are all reported" {
  kin = family_of([born(1800), born(1805), born(1800), born(1900)], [(1, 2), (3, 4)])
  expect found_in(kin).size == 2
}

test "the records that are named can't all be true, and each is needed" (sketches: List<Sketch>) {
  expect_exact_blame(sketched(sketches))
}

test "only needed records are named after slips of any size" (
  sketches: List<Sketch>,
  corrections: List<Correction>,
) {
  expect_exact_blame(corrected(sketched(sketches), corrections))
}

// Each bit of `choices` turns on one link, so this has every way to link five people with no loop.
test "only needed records are named where lines of descent cross" {
  set_time_limit(120s)
  dying = each(0..5)
  for choices in 0..1 << 10 {
    for died in [1990, 2000, 2015] { expect_exact_blame(tangled(choices, dying, Year(died))) }
  }
}

fn tangled(choices: Int, dying: Int, died: Year) -> Family {
  pairs = [(1, 2), (1, 3), (1, 4), (1, 5), (2, 3), (2, 4), (2, 5), (3, 4), (3, 5), (4, 5)]
  var people = [born(1985)] + List.filled(4, undated()), links = List<(Int, Int)>()
  people[dying] = dead(people[dying], died)
  for bit, pair in pairs {
    if ((choices >> bit) & 1) == 1 { links.push(pair) }
  }

  family_of(people, links.reversed())
}

test "a loop through a whole full tree is named without delay" {
  set_time_limit(120s)
  links = List.filled_by(1_000, i => (Int(i) + 1, (Int(i) + 1) % 1_000 + 1))
  expect found_in(family_of(List.filled(1_000, undated()), links))[0].records.size == 1_000
}

fn expect_exact_blame(kin: Family) {
  for found in found_in(kin) {
    expect not births.is_consistent(kin.only(found.records), 2027)
    for spared in found.records {
      expect births.is_consistent(kin.only(found.records.filter(it => it != spared)), 2027)
    }
  }
}
