// Scenes about the diagram. site/src/geometry.tests tries its shapes on many more families.
import test_tabs { BrowserTab, css }
import server/scenarios { TestClient, anonymous }
import ../share/svg_paths { touches_card }
import ./helpers/families { born, born_between }
import ./helpers/screens { cards }
import ./helpers/staff { archivist, genealogist }
import ./helpers/stock_trees { enter_tuohys, release_three_surnames }
import ./helpers/workroom { enter, release_now, start_tree }
import ./main { play }
import ./trees

test "the team's diagram has everyone, with narrowed years, and marks the hidden"
    with scenarios, test_tabs {
  play(() => {
    ann = genealogist("ann")
    tab = ann.open_tab("/workroom/{enter_tuohys(ann).id}")
    expect cards(tab)
      == [
        "Pat Tuohy b. 1880–1885 d. 1950",
        "Nora O'Hehir b. 1870–1906 d. year unknown",
        "Tom Tuohy b. 1920",
        "Úna Tuohy b. 1940",
      ].join(" ")
    expect tab.texts(css(".person .inferred")) == ["b. 1870–1906"]
    expect tab.texts(css(".person.withheld .name")) == ["Úna", "Tuohy"]
    expect tab.count(css("svg[aria-label=People] path")) == 4
    tab.click("Select Tom Tuohy")
    expect tab.texts(css("[aria-pressed=true] .name")) == ["Tom", "Tuohy"]
    expect tab.count(css("path.traced")) == 2
  })
}

test "a bracket that nothing narrows is shown as it was entered" with scenarios, test_tabs {
  play(() => {
    ann = genealogist("ann")
    id = start_tree(ann)
    _ = enter(ann, id, "Kit Tuohy", born_between(none, 2027))
    _ = enter(ann, id, "Tom Tuohy", born_between(1850, none))
    tab = ann.open_tab("/workroom/{id}")
    expect cards(tab) == "Kit Tuohy b. by 2027 Tom Tuohy b. 1850 or later"
    expect tab.count(css(".person .inferred")) == 0
  })
}

// Returns the middle of the top edge of someone's card.
fn spot_of(tab: BrowserTab, name: Str) -> (Int, Int) {
  transform = tab.attribute("Select {name}", "transform") else ""
  numbers = transform
    .replace("translate(", "")
    .replace(")", "")
    .words()
    .list()
    .filter_map(it => it.to_int())
  (numbers[0], numbers[1])
}

test "each line runs from the foot of a parent's card down to their child's"
    with scenarios, test_tabs {
  play(() => {
    ann = genealogist("ann")
    tab = ann.open_tab("/workroom/{enter_tuohys(ann).id}")
    var count = 0
    for child in ["Tom Tuohy", "Úna Tuohy"] {
      for parent in ["Pat Tuohy", "Nora O'Hehir"] {
        count += 1
        line = tab.attribute(css("svg[aria-label=People] path:nth-of-type({count})"), "d") else ""
        (from, to) = (spot_of(tab, parent), spot_of(tab, child))
        expect line.starts_with("M {from.0} {from.1 + 84} ") and line.ends_with(" {to.0} {to.1}")
        expect from.1 < to.1
      }
    }
  })
}

// Tom marries Mary, who is the daughter of his cousin John.
fn enter_cousins(member: TestClient) -> Text {
  id = start_tree(member)
  michael = enter(member, id, "Michael Tuohy", born(1780))
  pat = enter(member, id, "Pat Tuohy", born(1805), [michael])
  denis = enter(member, id, "Denis Tuohy", born(1820), [michael])
  john = enter(member, id, "John Tuohy", born(1828), [pat])
  tom = enter(member, id, "Tom Tuohy", born(1850), [denis])
  mary = enter(member, id, "Mary Tuohy", born(1855), [john])
  _ = enter(member, id, "Nora Tuohy", born(1857), [john])
  _ = enter(member, id, "Con Tuohy", born(1880), [tom, mary])
  id
}

test "when a man marries his cousin's daughter, each line touches just a parent and a child"
    with scenarios, test_tabs {
  play(() => {
    maeve = archivist()
    id = enter_cousins(maeve)
    release_now(maeve, id)
    names = ["Michael", "Pat", "Denis", "John", "Tom", "Mary", "Nora", "Con"]
    for tab in [maeve.open_tab("/workroom/{id}"), anonymous().open_tab("/families/{id}")] {
      spots = Map.of(names, name => (Text(name), spot_of(tab, "{name} Tuohy")))
      touched = List.filled_by(tab.count(css("svg[aria-label=People] path")), n => {
        line = tab.attribute(css("svg[aria-label=People] path:nth-of-type({n + 1})"), "d") else ""
        names.filter(name => touches_card(line, spots[name].0, spots[name].1)).join(">")
      })

      expect touched.join(" ")
        == "Michael>Pat Michael>Denis Pat>John Denis>Tom John>Mary John>Nora Tom>Con Mary>Con"
      for _, (x, y) in spots {
        expect spots.count((_, it) => (it.0 - x).abs() <= 132 and (it.1 - y).abs() <= 84) == 1
      }
    }
  })
}

test "the diagram and a download each have their own rule for a surname" with scenarios, test_tabs {
  play(() => {
    maeve = archivist()
    id = release_three_surnames(maeve)
    expect maeve.open_tab("/workroom/{id}").texts(css(".person .name"))
      == ["Máire", "de Búrca", "Nóra", "Mhic Lochlainn", "Seán mac", "Diarmada"]
    file = maeve.send(Server.trees.download(id))
    for name in ["Máire de /Búrca/", "Nóra Mhic /Lochlainn/", "Seán /mac Diarmada/"] {
      expect file.contains("1 NAME {name}\n")
    }
  })
}
