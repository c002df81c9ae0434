import ./contradictions
import ./family { Birth, Death, Person }
import ./helpers/families { born, family_of, undated }

fn disputes_in(kin: Family) -> List<Dispute> {
  contradictions.review(kin, 2027).contradictions.map(found => dispute(kin, found))
}

test "each record is cited with its own source" {
  pat = Person {
    name: "Pat",
    birth: Birth { source: "Census" },
    death: Death { year: 1847, source: "Grave" },
  }

  kit = Person { name: "Kit", birth: Birth { earliest: 1850, latest: 1852, source: "Baptism" } }
  var kin = family_of([pat, kit], [(1, 2)])
  kin.links[0].source = "Letter"
  expect disputes_in(kin)[0].citations.map(it => "{it.statement} ({it.source})") == [
    "Pat died in 1847 (Grave)",
    "Pat is a parent of Kit (Letter)",
    "Kit was born between 1850 and 1852 (Baptism)",
  ]
}

test "a loop and a birth in the future are put into words" {
  expect disputes_in(family_of([undated(), undated()], [(1, 2), (2, 1)]))[0].conclusion
    == "Someone would be their own ancestor"
  expect disputes_in(family_of([born(2020), Person { name: "Kit" }], [(1, 2)]))[0].conclusion
    == "Kit couldn't be born until 2034"
}
