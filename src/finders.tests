// Scenes about Find a person and the finders of relatives, and how they compare with other
// searches.
import test_tabs { BrowserTab, css }
import server/scenarios { anonymous, wait }
import ./gallery
import ./helpers/gedcom_text { file_of }
import ./helpers/importing { import_tree }
import ./helpers/staff { archivist }
import ./helpers/stock_trees {
  load_sample, release_sean, release_three_surnames, ways_to_write_sean,
}
import ./helpers/workroom { release_now, start_tree }
import ./main { play }
import ./tree { max_people }
import ./trees

test "the team finds a name however it's punctuated" with scenarios, test_tabs {
  set_time_limit(120s)
  play(() => {
    maeve = archivist()
    tab = maeve.open_tab("/workroom/{release_sean(maeve)}?tab=people")
    typed = each(ways_to_write_sean)
    tab.type("Search", typed)
    wait(1s)
    expect tab.texts(css("tbody .link")) == ["Seán O'Brien"] and tab.value("Search") == typed
    tab.type("Find a person", typed)
    expect tab.texts(css("[role=option]")) == ["Seán O'Brien b. 1902"]

    _ = start_tree(maeve)
    tab.visit("/workroom")
    tab.type("Search", "osullivans")
    wait(1s)
    expect tab.texts(css("tbody a")) == ["The O'Sullivans of Beara"]
  })
}

test "the team finds Tadhg by his second name and his place" with scenarios, test_tabs {
  set_time_limit(120s)
  play(() => {
    maeve = archivist()
    id = load_sample(maeve, "The O'Sullivans of Beara")
    tab = maeve.open_tab("/workroom/{id}?tab=people")
    tab.click("Tadhg Ó Súilleabháin")
    tab.click("Edit")
    tab.type("Also known as", "Timothy Sullivan")
    tab.click("Save")
    for typed in ["timothy allihies", "Sullivan, Tadhg"] {
      tab.type("Search", typed)
      wait(1s)
      expect tab.texts(css("tbody .link, tbody .second-name"))
        == ["Tadhg Ó Súilleabháin", "also Timothy Sullivan"]
      tab.type("Find a person", typed)
      expect tab.count(css("[role=option]")) == 1
      expect tab.has_text(css("[role=option]"), "Tadhg Ó Súilleabháin")
      expect tab.texts(css("[role=option] .second-name")) == ["also Timothy Sullivan"]
      tab.press("escape")
    }

    people = maeve.send(Server.trees.download(id)).split_text(" INDI\n")[1..].map(it => Text(it))
    expect people[0].starts_with("1 NAME Tadhg /Ó Súilleabháin/\n1 NAME Timothy /Sullivan/\n")
    expect people.map(it => Int(it.count("1 NAME "))) == [2, 1, 1, 1, 1, 1, 1, 1, 1, 1]
  })
}

test "a year or a comma finds rows in the table, and nobody in Find a person"
    with scenarios, test_tabs {
  play(() => {
    maeve = archivist()
    tab = maeve.open_tab("/workroom/{release_three_surnames(maeve)}?tab=people")
    cases: List<(Str, List<Text>)> = [
      ("1850", ["Máire de Búrca"]),
      (",", ["Máire de Búrca", "Nóra Mhic Lochlainn", "Seán mac Diarmada"]),
    ]

    for (typed, rows) in cases {
      tab.type("Search", typed)
      wait(1s)
      expect tab.texts(css("tbody .link")) == rows
      tab.type("Find a person", typed)
      expect tab.count(css("[role=option]")) == 0
      tab.press("escape")
    }
  })
}

test "the visitor's search reads only 200 bytes, and Find a person reads them all"
    with scenarios, test_tabs {
  play(() => {
    tab = anonymous().open_tab("/families/{release_three_surnames(archivist())}")
    cases: List<(Int, List<Text>)> = [(195, ["Máire de Búrca"]), (194, [])]
    for (spaces, names) in cases {
      typed = "burca{" ".repeat(spaces)}zzz"
      expect anonymous().send(Server.gallery.search(typed)).hits.map(it => it.figure.name) == names
      tab.type("Find a person", typed)
      expect tab.count(css("[role=option]")) == 0
    }
  })
}

test "the youngest of sixty Mary Tuohys can be chosen and linked" with scenarios, test_tabs {
  set_time_limit(120s)
  play(() => {
    maeve = archivist()
    marys = List.filled_by(60, n => "0 INDI|1 NAME Mary /Tuohy/|1 BIRT|2 DATE {1800 + n}")
    id = import_tree(maeve, file_of(marys.join("|")))
    release_now(maeve, id)
    (team, visitor) = (maeve.open_tab("/workroom/{id}"), anonymous().open_tab("/families/{id}"))
    for tab in [team, visitor] {
      for typed in ["mary tuohy", ""] {
        tab.type("Find a person", typed)
        tab.press("down")
        expect tab.texts(css("[role=option]"))
          == List.filled_by(60, n => "Mary Tuohy b. {1800 + n}")
        tab.click(css("[role=option]", showing: "1859"))
        expect tab.texts(css("[aria-pressed=true] .years")) == ["b. 1859"]
        tab.click("Close")
      }
    }

    team.type("Find a person", "mary")
    team.click(css("[role=option]", showing: "1830"))
    team.click("Add a child")
    team.click("Someone in this tree")
    team.type("Find the child", "mary tuohy")
    team.click(css("[role=option]", showing: "1859"))
    team.click("Link")
    expect team.texts(css("[aria-label=children] small")) == ["b. 1859"]
  })
}

// No list can be longer than a full tree, so this would meet any limit.
test "every finder offers each match in a full tree" with scenarios, test_tabs {
  set_time_limit(240s)
  play(() => {
    maeve = archivist()
    names = List.filled_by(max_people, n => "Mary Tuohy {n.zero_pad(4)}")
    id = import_tree(maeve, file_of(names.map(it => "0 INDI|1 NAME {it}|1 DEAT Y").join("|")))
    release_now(maeve, id)
    captions = names.map(name => "{name} b. year unknown · d. year unknown")
    team = maeve.open_tab("/workroom/{id}")
    for tab in [anonymous().open_tab("/families/{id}"), team] {
      expect_to_offer(tab, "Find a person", captions)
      tab.press("enter")
    }

    // The first is now selected, and can't be her own relative.
    for kind in ["parent", "child"] {
      team.click("Add a {kind}")
      team.click("Someone in this tree")
      expect_to_offer(team, "Find the {kind}", captions[1..])
      team.press("enter")
      team.click("Cancel")
    }
  })
}

fn expect_to_offer(tab: BrowserTab, finder: Str, captions: [Text]) {
  for typed in ["tuohy", ""] {
    tab.type(finder, typed)
    offered = tab.texts(css("[role=option]"))
    expect offered.size == captions.size
    expect offered == captions
  }
}
