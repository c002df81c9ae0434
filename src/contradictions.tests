import ./family { Sketch, born, born_between, dead, family_of, sketched, undated }

fn found_in(kin: Family) -> List<Contradiction> { review(kin, 2027).contradictions }

test "a contradiction is traced through someone with no dates, and names no bystander" {
  people = [born_between(1850, 1852), undated(), born(1870), born(1890)]
  [found] = found_in(family_of(people, [(1, 4), (1, 2), (2, 3)])) else panic("there's one")
  expect found.records == [:birth(3), :link(2, 3), :link(1, 2), :birth(1)]
  expect found.trouble == :no_year(3, 1878, 1870)
}

test "a child may be born the year after a parent's death, and no later" {
  father = dead(undated(), 1847)
  expect found_in(family_of([father, born(1848)], [(1, 2)])).is_empty()
  expect found_in(family_of([father, born(1849)], [(1, 2)])) == [
    Contradiction {
      records: [:death(1), :link(1, 2), :birth(2)],
      trouble: :no_year(2, 1849, 1848),
    },
  ]
}

test "a death before a birth doesn't drag in that person's child" {
  kin = family_of([dead(born(1900), 1890), undated()], [(1, 2)])
  expect found_in(kin).map(found => copy found.records) == [[:death(1), :birth(1)]]
}

test "a loop of parents is found with no dates at all" {
  kin = family_of(List.filled(4, undated()), [(1, 2), (2, 3), (3, 1), (3, 4)])
  [found] = found_in(kin) else panic("there's one")
  expect found.trouble is :own_ancestor(1 | 2 | 3)
  expect found.records.size == 3 and not found.records.has(:link(3, 4))
}

test "a parent can also be an ancestor five generations back, but not six" {
  five: List<(Int, Int)> = [(1, 2), (2, 3), (3, 4), (4, 5), (5, 6)]
  people = List.filled(7, undated())
  expect found_in(family_of(people, five + [(1, 6)])).is_empty()
  expect found_in(family_of(people, five + [(6, 7), (1, 7)]))[0].trouble is :uneven_generations
}

test "a child can't be due in the future" {
  expect found_in(family_of([born(2020), undated()], [(1, 2)]))
    == [Contradiction { records: [:link(1, 2), :birth(1)], trouble: :not_born_yet(2, 2034) }]
}

test "separate mistakes are all reported" {
  kin = family_of([born(1800), born(1805), born(1800), born(1900)], [(1, 2), (3, 4)])
  expect found_in(kin).size == 2
}

test "the records that are named can't all be true, and each is needed" (sketches: List<Sketch>) {
  kin = sketched(sketches)
  for found in found_in(kin) {
    expect not births.is_consistent(kin.only(found.records), 2027)
    for spared in found.records {
      expect births.is_consistent(kin.only(found.records.filter(it => it != spared)), 2027)
    }
  }
}
