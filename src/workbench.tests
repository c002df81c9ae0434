import test_tabs { BrowserTab, css }
import server/scenarios { TestClient, anonymous, wait }
import ../share/svg_paths { touches_card }
import ./gallery
import ./helpers/families { born, born_between, undated }
import ./helpers/gedcom_text { file_of }
import ./helpers/importing { import_tree }
import ./helpers/screens { cards }
import ./helpers/staff { archivist, genealogist }
import ./helpers/stock_trees {
  enter_tuohys, load_sample, release_sean, release_three_surnames, ways_to_write_sean,
}
import ./helpers/workroom { enter, release_now, start_tree }
import ./main { play }
import ./tree { max_people }
import ./trees

test "the team's diagram has everyone, with narrowed years, and marks the hidden"
    with scenarios, test_tabs {
  play(() => {
    ann = genealogist("ann")
    tab = ann.open_tab("/workroom/{enter_tuohys(ann).id}")
    expect cards(tab)
      == [
        "Pat Tuohy b. 1880–1885 d. 1950",
        "Nora O'Hehir b. 1870–1906 d. year unknown",
        "Tom Tuohy b. 1920",
        "Úna Tuohy b. 1940",
      ].join(" ")
    expect tab.texts(css(".person .inferred")) == ["b. 1870–1906"]
    expect tab.texts(css(".person.withheld .name")) == ["Úna", "Tuohy"]
    expect tab.count(css("svg[aria-label=People] path")) == 4
    tab.click("Select Tom Tuohy")
    expect tab.texts(css("[aria-pressed=true] .name")) == ["Tom", "Tuohy"]
    expect tab.count(css("path.traced")) == 2
  })
}

test "a bracket that nothing narrows is shown as it was entered" with scenarios, test_tabs {
  play(() => {
    ann = genealogist("ann")
    id = start_tree(ann)
    _ = enter(ann, id, "Kit Tuohy", born_between(none, 2027))
    _ = enter(ann, id, "Tom Tuohy", born_between(1850, none))
    tab = ann.open_tab("/workroom/{id}")
    expect cards(tab) == "Kit Tuohy b. by 2027 Tom Tuohy b. 1850 or later"
    expect tab.count(css(".person .inferred")) == 0
  })
}

// Returns the middle of the top edge of someone's card.
fn spot_of(tab: BrowserTab, name: Str) -> (Int, Int) {
  transform = tab.attribute("Select {name}", "transform") else ""
  numbers = transform
    .replace("translate(", "")
    .replace(")", "")
    .words()
    .list()
    .filter_map(it => it.to_int())
  (numbers[0], numbers[1])
}

test "each line runs from the foot of a parent's card down to their child's"
    with scenarios, test_tabs {
  play(() => {
    ann = genealogist("ann")
    tab = ann.open_tab("/workroom/{enter_tuohys(ann).id}")
    var count = 0
    for child in ["Tom Tuohy", "Úna Tuohy"] {
      for parent in ["Pat Tuohy", "Nora O'Hehir"] {
        count += 1
        line = tab.attribute(css("svg[aria-label=People] path:nth-of-type({count})"), "d") else ""
        (from, to) = (spot_of(tab, parent), spot_of(tab, child))
        expect line.starts_with("M {from.0} {from.1 + 84} ") and line.ends_with(" {to.0} {to.1}")
        expect from.1 < to.1
      }
    }
  })
}

// Tom marries Mary, who is the daughter of his cousin John.
fn enter_cousins(member: TestClient) -> Text {
  id = start_tree(member)
  michael = enter(member, id, "Michael Tuohy", born(1780))
  pat = enter(member, id, "Pat Tuohy", born(1805), [michael])
  denis = enter(member, id, "Denis Tuohy", born(1820), [michael])
  john = enter(member, id, "John Tuohy", born(1828), [pat])
  tom = enter(member, id, "Tom Tuohy", born(1850), [denis])
  mary = enter(member, id, "Mary Tuohy", born(1855), [john])
  _ = enter(member, id, "Nora Tuohy", born(1857), [john])
  _ = enter(member, id, "Con Tuohy", born(1880), [tom, mary])
  id
}

test "when a man marries his cousin's daughter, each line touches just a parent and a child"
    with scenarios, test_tabs {
  play(() => {
    maeve = archivist()
    id = enter_cousins(maeve)
    release_now(maeve, id)
    names = ["Michael", "Pat", "Denis", "John", "Tom", "Mary", "Nora", "Con"]
    for tab in [maeve.open_tab("/workroom/{id}"), anonymous().open_tab("/families/{id}")] {
      spots = Map.of(names, name => (Text(name), spot_of(tab, "{name} Tuohy")))
      touched = List.filled_by(tab.count(css("svg[aria-label=People] path")), n => {
        line = tab.attribute(css("svg[aria-label=People] path:nth-of-type({n + 1})"), "d") else ""
        names.filter(name => touches_card(line, spots[name].0, spots[name].1)).join(">")
      })

      expect touched.join(" ")
        == "Michael>Pat Michael>Denis Pat>John Denis>Tom John>Mary John>Nora Tom>Con Mary>Con"
      for _, (x, y) in spots {
        expect spots.count((_, it) => (it.0 - x).abs() <= 132 and (it.1 - y).abs() <= 84) == 1
      }
    }
  })
}

test "a contradiction names its records, and goes when one is corrected" with scenarios, test_tabs {
  play(() => {
    ann = genealogist("ann")
    tuohys = enter_tuohys(ann)
    _ = enter(ann, tuohys.id, "Kit Tuohy", born(1953), [tuohys.pat])
    tab = ann.open_tab("/workroom/{tuohys.id}")
    expect tab.texts(css(".disputed .name")) == ["Pat", "Tuohy", "Kit", "Tuohy"]
    expect tab.count(css("path.disputed")) == 1 and cards(tab).ends_with("Kit Tuohy b. 1953")

    _ = enter(ann, tuohys.id, "Bríd Tuohy", undated(), [tuohys.tom])
    tab.reload()
    expect tab.texts(css(".facts dd")) == ["6", "2", "3", "3"]

    tab.click("Contradictions 1")
    expect tab.texts(css(".dispute h2")) == ["Kit Tuohy would be born by 1951, yet not before 1953"]
    expect tab.texts(css(".dispute button")) == [
      "Pat Tuohy died in 1950",
      "Pat Tuohy is a parent of Kit Tuohy",
      "Kit Tuohy was born in 1953",
    ]

    tab.click("Pat Tuohy died in 1950")
    expect tab.has_text(css(".panel .alert"), "In a contradiction: Kit Tuohy would be born")
    tab.click("Edit")
    tab.type("Year of death", "1956")
    tab.click("Save")
    expect tab.is_visible("The records agree") and tab.count(css(".panel .alert")) == 0
  })
}

test "the table has each person's years, children and privacy" with scenarios, test_tabs {
  play(() => {
    ann = genealogist("ann")
    tab = ann.open_tab("/workroom/{enter_tuohys(ann).id}?tab=people")
    cells = tab.texts(css("tbody td")).filter(cell => not cell.is_empty())
    expect cells.chunks(5).map(row => row.join(", ")) == [
      "Pat Tuohy, 1880–1885, 1950, 2, Safe to show",
      "Nora O'Hehir, 1870–1906, year unknown, 2, Safe to show",
      "Tom Tuohy, 1920, not recorded, 0, Safe to show",
      "Úna Tuohy, 1940, not recorded, 0, Hidden",
    ]
  })
}

test "the table's search finds the years that its cells show" with scenarios, test_tabs {
  play(() => {
    ann = genealogist("ann")
    tab = ann.open_tab("/workroom/{enter_tuohys(ann).id}?tab=people")
    tab.type("Search", each("1870", "1906", "unknown"))
    wait(1s)
    expect tab.texts(css("tbody .link")) == ["Nora O'Hehir"]
  })
}

test "the team finds a name however it's punctuated" with scenarios, test_tabs {
  set_time_limit(120s)
  play(() => {
    maeve = archivist()
    tab = maeve.open_tab("/workroom/{release_sean(maeve)}?tab=people")
    typed = each(ways_to_write_sean)
    tab.type("Search", typed)
    wait(1s)
    expect tab.texts(css("tbody .link")) == ["Seán O'Brien"] and tab.value("Search") == typed
    tab.type("Find a person", typed)
    expect tab.texts(css("[role=option]")) == ["Seán O'Brien b. 1902"]

    _ = start_tree(maeve)
    tab.visit("/workroom")
    tab.type("Search", "osullivans")
    wait(1s)
    expect tab.texts(css("tbody a")) == ["The O'Sullivans of Beara"]
  })
}

test "the team finds Tadhg by his second name and his place" with scenarios, test_tabs {
  set_time_limit(120s)
  play(() => {
    maeve = archivist()
    id = load_sample(maeve, "The O'Sullivans of Beara")
    tab = maeve.open_tab("/workroom/{id}?tab=people")
    tab.click("Tadhg Ó Súilleabháin")
    tab.click("Edit")
    tab.type("Also known as", "Timothy Sullivan")
    tab.click("Save")
    for typed in ["timothy allihies", "Sullivan, Tadhg"] {
      tab.type("Search", typed)
      wait(1s)
      expect tab.texts(css("tbody .link, tbody .second-name"))
        == ["Tadhg Ó Súilleabháin", "also Timothy Sullivan"]
      tab.type("Find a person", typed)
      expect tab.count(css("[role=option]")) == 1
      expect tab.has_text(css("[role=option]"), "Tadhg Ó Súilleabháin")
      expect tab.texts(css("[role=option] .second-name")) == ["also Timothy Sullivan"]
      tab.press("escape")
    }

    people = maeve.send(Server.trees.download(id)).split_text(" INDI\n")[1..].map(it => Text(it))
    expect people[0].starts_with("1 NAME Tadhg /Ó Súilleabháin/\n1 NAME Timothy /Sullivan/\n")
    expect people.map(it => Int(it.count("1 NAME "))) == [2, 1, 1, 1, 1, 1, 1, 1, 1, 1]
  })
}

test "the youngest of sixty Mary Tuohys can be chosen and linked" with scenarios, test_tabs {
  set_time_limit(120s)
  play(() => {
    maeve = archivist()
    marys = List.filled_by(60, n => "0 INDI|1 NAME Mary /Tuohy/|1 BIRT|2 DATE {1800 + n}")
    id = import_tree(maeve, file_of(marys.join("|")))
    release_now(maeve, id)
    (team, visitor) = (maeve.open_tab("/workroom/{id}"), anonymous().open_tab("/families/{id}"))
    for tab in [team, visitor] {
      for typed in ["mary tuohy", ""] {
        tab.type("Find a person", typed)
        tab.press("down")
        expect tab.texts(css("[role=option]"))
          == List.filled_by(60, n => "Mary Tuohy b. {1800 + n}")
        tab.click(css("[role=option]", showing: "1859"))
        expect tab.texts(css("[aria-pressed=true] .years")) == ["b. 1859"]
        tab.click("Close")
      }
    }

    team.type("Find a person", "mary")
    team.click(css("[role=option]", showing: "1830"))
    team.click("Add a child")
    team.click("Someone in this tree")
    team.type("Find the child", "mary tuohy")
    team.click(css("[role=option]", showing: "1859"))
    team.click("Link")
    expect team.texts(css("[aria-label=children] small")) == ["b. 1859"]
  })
}

// No list can be longer than a full tree, so this would meet any limit.
test "every finder offers each match in a full tree" with scenarios, test_tabs {
  set_time_limit(240s)
  play(() => {
    maeve = archivist()
    names = List.filled_by(max_people, n => "Mary Tuohy {n.zero_pad(4)}")
    id = import_tree(maeve, file_of(names.map(it => "0 INDI|1 NAME {it}|1 DEAT Y").join("|")))
    release_now(maeve, id)
    captions = names.map(name => "{name} b. year unknown · d. year unknown")
    team = maeve.open_tab("/workroom/{id}")
    for tab in [anonymous().open_tab("/families/{id}"), team] {
      expect_to_offer(tab, "Find a person", captions)
      tab.press("enter")
    }

    // The first is now selected, and can't be her own relative.
    for kind in ["parent", "child"] {
      team.click("Add a {kind}")
      team.click("Someone in this tree")
      expect_to_offer(team, "Find the {kind}", captions[1..])
      team.press("enter")
      team.click("Cancel")
    }
  })
}

fn expect_to_offer(tab: BrowserTab, finder: Str, captions: [Text]) {
  for typed in ["tuohy", ""] {
    tab.type(finder, typed)
    offered = tab.texts(css("[role=option]"))
    expect offered.size == captions.size
    expect offered == captions
  }
}

test "each table finds just whom a visitor's search does, or everyone if no word is typed"
    with scenarios, test_tabs {
  set_time_limit(120s)
  play(() => {
    maeve = archivist()
    id = start_tree(maeve, "Bríd Ní Cheallaigh")
    all_names: List<Text> = ["Bríd Ní Cheallaigh", "Mary-Ann D´Arcy", "Seán O’Brien (Jim)"]
    for name in all_names { _ = enter(maeve, id, name, born(1850)) }
    for name in all_names[1..] { _ = start_tree(maeve, name) }
    release_now(maeve, id)
    (address, cell) = each(("/workroom/{id}?tab=people", "tbody .link"), ("/workroom", "tbody a"))
    tab = maeve.open_tab(address)
    for mark in ["", " ", "'", "’", "´", ",", ".", "-", "–", `"`, "(", "%", ":"] {
      for (one, other) in [("BRID", "ní"), ("d", "arcy"), ("jim", "obrien"), ("", "")] {
        typed = "{one}{mark}{other}"
        tab.type("Search", typed)
        wait(1s)
        hits = anonymous().send(Server.gallery.search(typed)).hits
        expected = if one == "" { all_names } else { hits.map(hit => copy hit.figure.name) }
        expect tab.texts(css(cell)).sorted() == expected and tab.value("Search") == typed
      }
    }
  })
}

test "a table's search works with its filter, and is cleared with it" with scenarios, test_tabs {
  play(() => {
    ann = genealogist("ann")
    tab = ann.open_tab("/workroom/{enter_tuohys(ann).id}?tab=people")
    tab.type("Search", "tuohy")
    wait(1s)
    tab.click("Filter by Privacy")
    tab.click(css("label", showing: "Hidden"))
    tab.press("escape")
    expect tab.texts(css("tbody .link")) == ["Úna Tuohy"]
    tab.type("Search", "nora")
    wait(1s)
    tab.click("Clear filters")
    expect tab.count(css("tbody .link")) == 4 and tab.value("Search") == ""
  })
}

test "a year or a comma finds rows in the table, and nobody in Find a person"
    with scenarios, test_tabs {
  play(() => {
    maeve = archivist()
    tab = maeve.open_tab("/workroom/{release_three_surnames(maeve)}?tab=people")
    cases: List<(Str, List<Text>)> = [
      ("1850", ["Máire de Búrca"]),
      (",", ["Máire de Búrca", "Nóra Mhic Lochlainn", "Seán mac Diarmada"]),
    ]

    for (typed, rows) in cases {
      tab.type("Search", typed)
      wait(1s)
      expect tab.texts(css("tbody .link")) == rows
      tab.type("Find a person", typed)
      expect tab.count(css("[role=option]")) == 0
      tab.press("escape")
    }
  })
}

test "the visitor's search reads only 200 bytes, and Find a person reads them all"
    with scenarios, test_tabs {
  play(() => {
    tab = anonymous().open_tab("/families/{release_three_surnames(archivist())}")
    cases: List<(Int, List<Text>)> = [(195, ["Máire de Búrca"]), (194, [])]
    for (spaces, names) in cases {
      typed = "burca{" ".repeat(spaces)}zzz"
      expect anonymous().send(Server.gallery.search(typed)).hits.map(it => it.figure.name) == names
      tab.type("Find a person", typed)
      expect tab.count(css("[role=option]")) == 0
    }
  })
}

test "the diagram and a download each have their own rule for a surname" with scenarios, test_tabs {
  play(() => {
    maeve = archivist()
    id = release_three_surnames(maeve)
    expect maeve.open_tab("/workroom/{id}").texts(css(".person .name"))
      == ["Máire", "de Búrca", "Nóra", "Mhic Lochlainn", "Seán mac", "Diarmada"]
    file = maeve.send(Server.trees.download(id))
    for name in ["Máire de /Búrca/", "Nóra Mhic /Lochlainn/", "Seán /mac Diarmada/"] {
      expect file.contains("1 NAME {name}\n")
    }
  })
}
