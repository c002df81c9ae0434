import test_tabs { css }
import server/scenarios
import ./family { Family, Record, Span }
import ./helpers/families { Sketch, born, born_between, dead, sketched, undated }
import ./helpers/staff { genealogist }
import ./helpers/stock_trees { enter_tuohys }
import ./helpers/workroom { enter, start_tree }
import ./main { play }

test "a person's panel gives the records behind each end of their birth years"
    with scenarios, test_tabs {
  play(() => {
    ann = genealogist("ann")
    tab = ann.open_tab("/workroom/{enter_tuohys(ann).id}")
    expect tab.texts(css(".facts dd")) == ["4", "1", "3", "1"]

    tab.click("Select Nora O'Hehir")
    expect tab.texts(css(".facts dd")) == ["1870–1906", "Entered: year unknown", "year unknown"]
    expect tab.texts(css(".standing")) == ["Safe to show A death is recorded."]
    tab.click("Not before 1870")
    tab.click("Not after 1906")
    expect tab.texts(css(".citations button")) == [
      "Úna Tuohy was born in 1940",
      "Nora O'Hehir is a parent of Úna Tuohy",
      "Tom Tuohy was born in 1920",
      "Nora O'Hehir is a parent of Tom Tuohy",
    ]

    tab.click("Úna Tuohy was born in 1940")
    expect tab.texts(css(".standing")) == ["Hidden May still be living."]
    expect tab.texts(css(".facts dd")) == ["1940", "not recorded"]
  })
}

test "the panel says when only a hidden son shows that his mother is old"
    with scenarios, test_tabs {
  play(() => {
    ann = genealogist("ann")
    id = start_tree(ann)
    nora = enter(ann, id, "Nora", undated())
    _ = enter(ann, id, "Con", born(1930), [nora])
    tab = ann.open_tab("/workroom/{id}?person={nora}")
    expect tab.texts(css(".facts dd")) == ["1860–1916", "Entered: year unknown", "not recorded"]
    expect tab.texts(css(".standing"))
      == ["Hidden Only a hidden relative shows that they were born over a century ago."]
  })
}

test "the panel gives a bracket that's open at either end as it was entered"
    with scenarios, test_tabs {
  play(() => {
    ann = genealogist("ann")
    id = start_tree(ann)
    pat = enter(ann, id, "Pat", dead(born_between(none, 1850), 1900))
    _ = enter(ann, id, "Con", born_between(1880, none), [pat])
    tab = ann.open_tab("/workroom/{id}?person={pat}")
    expect tab.texts(css(".facts dd")) == ["1810–1850", "Entered: by 1850", "1900"]
    expect tab.texts(css(".standing")) == ["Safe to show A death is recorded."]
    tab.click("Select Con")
    expect tab.texts(css(".facts dd")) == ["1880–1901", "Entered: 1880 or later", "not recorded"]
    expect tab.texts(css(".standing")) == ["Safe to show Born over a century ago."]
  })
}

fn span_from(kin: Family, reasons: [Record], id: PersonId) -> Span {
  review = contradictions.review(kin.keeping(record => reasons.has(record)), 2027)
  births.span_of(review.ranges, id, 2027)
}

test "the records that are given for a bound are enough to set it" (sketches: List<Sketch>) {
  review = contradictions.review(sketched(sketches), 2027)
  kin = review.undisputed
  for id, _ in kin.people {
    (earliest, latest) = review.ranges.reasons_for(id, births.limits_of(kin, 2027))
    span = births.span_of(review.ranges, id, 2027)
    expect span_from(kin, contradictions.records_in(earliest), id).earliest == span.earliest
    expect (span_from(kin, contradictions.records_in(latest), id).latest else 2027)
      == (span.latest else 2027)
  }
}
