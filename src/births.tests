import ./helpers/families { born, born_between, dead, family_of, undated }

fn spans(kin: Family) -> List<Span> {
  :possible(ranges) = narrow(kin, 2027) else panic("these records contradict each other")
  kin.people.keys().map(id => span_of(ranges, id, 2027))
}

fn between(earliest: Int?, latest: Int?) -> Span { Span { earliest, latest } }

test "a parent was 14 to 70 years old" {
  kin = family_of([undated(), born_between(1850, 1855), undated()], [(1, 2), (2, 3)])
  expect spans(kin) == [between(1780, 1841), between(1850, 1855), between(1864, 1925)]
}

test "two children narrow their parent, who narrows a third" {
  kin = family_of([undated(), born(1850), born(1880), undated()], [(1, 4), (1, 2), (1, 3)])
  expect spans(kin)[0] == between(1810, 1836) and spans(kin)[3] == between(1824, 1906)
}

test "a death limits that person's birth, and their children's" {
  kin = family_of([dead(undated(), 1847), undated(), dead(undated(), 1900)], [(1, 2)])
  expect spans(kin) == [between(none, 1834), between(none, 1848), between(none, 1900)]
}

test "nobody is born after this year" {
  expect spans(family_of([born(1990), undated()], [(1, 2)]))[1] == between(2004, 2027)
  expect is_consistent(family_of([born(2013), undated()], [(1, 2)]), 2027)
  expect not is_consistent(family_of([born(2014), undated()], [(1, 2)]), 2027)
}

test "with no dates, nothing is known" {
  expect spans(family_of([undated(), dead(undated())], [])) == [Span {}, Span {}]
  expect spans(Family {}).is_empty()
}

test "the youngest and the oldest ages are themselves allowed" {
  age = each(13, 14, 70, 71)
  kin = family_of([born(1800), born(Year(1800 + age))], [(1, 2)])
  expect is_consistent(kin, 2027) == (age is 14 | 70)
}
