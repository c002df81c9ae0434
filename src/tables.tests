// Scenes about the People table and the Workroom's.
import test_tabs { css }
import server/scenarios { anonymous, wait }
import ./gallery
import ./helpers/families { born, dead }
import ./helpers/staff { archivist, genealogist }
import ./helpers/stock_trees { enter_tuohys }
import ./helpers/workroom { enter, release_now, start_tree }
import ./main { play }

test "the table has each person's years, children and privacy" with scenarios, test_tabs {
  play(() => {
    ann = genealogist("ann")
    tab = ann.open_tab("/workroom/{enter_tuohys(ann).id}?tab=people")
    cells = tab.texts(css("tbody td")).filter(cell => not cell.is_empty())
    expect cells.chunks(5).map(row => row.join(", ")) == [
      "Pat Tuohy, 1880–1885, 1950, 2, Safe to show",
      "Nora O'Hehir, 1870–1906, year unknown, 2, Safe to show",
      "Tom Tuohy, 1920, not recorded, 0, Safe to show",
      "Úna Tuohy, 1940, not recorded, 0, Hidden",
    ]
  })
}

test "the table's search finds the years that its cells show" with scenarios, test_tabs {
  play(() => {
    ann = genealogist("ann")
    tab = ann.open_tab("/workroom/{enter_tuohys(ann).id}?tab=people")
    tab.type("Search", each("1870", "1906", "unknown"))
    wait(1s)
    expect tab.texts(css("tbody .link")) == ["Nora O'Hehir"]
  })
}

test "the workroom lists each tree's counts and stage" with scenarios, test_tabs {
  play(() => {
    maeve = archivist()
    tuohys = enter_tuohys(maeve)
    release_now(maeve, tuohys.id)
    _ = enter(maeve, tuohys.id, "Kit Tuohy", born(1881), [tuohys.pat])
    cells = maeve.open_tab("/workroom").texts(css("tbody td")).filter(cell => not cell.is_empty())
    expect cells == ["The Tuohys", "5", "2", "1 contradiction", "Changed since release"]
  })
}

test "the workroom's search finds the words that its cells show" with scenarios, test_tabs {
  play(() => {
    maeve = archivist()
    release_now(maeve, enter_tuohys(maeve).id)
    _ = enter(maeve, start_tree(maeve, "The Cannys"), "Peg Canny", dead(born(1900), 1890))
    tab = maeve.open_tab("/workroom")
    tab.type("Search", each("contradiction", "not released"))
    wait(1s)
    expect tab.texts(css("tbody a")) == ["The Cannys"]
  })
}

test "each table finds just whom a visitor's search does, or everyone if no word is typed"
    with scenarios, test_tabs {
  set_time_limit(120s)
  play(() => {
    maeve = archivist()
    id = start_tree(maeve, "Bríd Ní Cheallaigh")
    all_names: List<Text> = ["Bríd Ní Cheallaigh", "Mary-Ann D´Arcy", "Seán O’Brien (Jim)"]
    for name in all_names { _ = enter(maeve, id, name, born(1850)) }
    for name in all_names[1..] { _ = start_tree(maeve, name) }
    release_now(maeve, id)
    (address, cell) = each(("/workroom/{id}?tab=people", "tbody .link"), ("/workroom", "tbody a"))
    tab = maeve.open_tab(address)
    for mark in ["", " ", "'", "’", "´", ",", ".", "-", "–", `"`, "(", "%", ":"] {
      for (one, other) in [("BRID", "ní"), ("d", "arcy"), ("jim", "obrien"), ("", "")] {
        typed = "{one}{mark}{other}"
        tab.type("Search", typed)
        wait(1s)
        hits = anonymous().send(Server.gallery.search(typed)).hits
        expected = if one == "" { all_names } else { hits.map(hit => copy hit.figure.name) }
        expect tab.texts(css(cell)).sorted() == expected and tab.value("Search") == typed
      }
    }
  })
}

test "a table's search works with its filter, and is cleared with it" with scenarios, test_tabs {
  play(() => {
    ann = genealogist("ann")
    tab = ann.open_tab("/workroom/{enter_tuohys(ann).id}?tab=people")
    tab.type("Search", "tuohy")
    wait(1s)
    tab.click("Filter by Privacy")
    tab.click(css("label", showing: "Hidden"))
    tab.press("escape")
    expect tab.texts(css("tbody .link")) == ["Úna Tuohy"]
    tab.type("Search", "nora")
    wait(1s)
    tab.click("Clear filters")
    expect tab.count(css("tbody .link")) == 4 and tab.value("Search") == ""
  })
}
