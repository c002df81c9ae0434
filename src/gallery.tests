import calls { Edit, Seen }
import test_tabs { css, open_tab }
import server/scenarios { anonymous, kill, start, wait }
import ./family { Death, Link, Name, Person, Span, Year }
import ./helpers/families { born, dead, undated }
import ./helpers/gedcom_text { file_of, records_on_one_line }
import ./helpers/importing { import_tree }
import ./helpers/screens { cards }
import ./helpers/staff { archivist }
import ./helpers/stock_trees {
  Tuohys, enter_tuohys, load_sample, release_sean, release_tuohys, ways_to_write_sean,
}
import ./helpers/workroom { amend, enter, entry_of, release_now, start_tree }
import ./main { play }
import ./records
import ./releases
import ./tree { Heading }
import ./trees
import ./workbench

fn public_names(tree_id: Str) -> List<Text> {
  anonymous().send(Server.gallery.family(tree_id)).chart.figures.map(figure => copy figure.name)
}

fn found(text: Str) -> List<Hit> { anonymous().send(Server.gallery.search(text)).hits }

test "a hidden daughter isn't shown, found or counted, and doesn't date her mother" with scenarios {
  play(() => {
    id = release_tuohys(archivist()).id
    expect public_names(id) == ["Pat Tuohy", "Nora O'Hehir", "Tom Tuohy"]
    expect anonymous().send(Server.gallery.families())[0].people_count == 3
    expect anonymous().send(Server.gallery.search("una")) == Results {}
    [nora] = anonymous().send(Server.gallery.search("ohehir")).hits else panic("there's one")
    expect nora.child_count == 1 and nora.figure.born == Span { earliest: 1850, latest: 1906 }
  })
}

test "unreleased, withdrawn and wholly hidden trees all seem not to exist" with scenarios {
  play(() => {
    maeve = archivist()
    (unreleased, withdrawn, living) =
      (enter_tuohys(maeve).id, release_tuohys(maeve).id, start_tree(maeve))
    maeve.send(Server.releases.withdraw(withdrawn))
    _ = enter(maeve, living, "Aoife Tuohy", born(1990))
    release_now(maeve, living)
    expect anonymous().send(Server.gallery.families()).is_empty()
    expect anonymous().send(Server.gallery.search("tuohy")).total == 0
    for id in [unreleased, withdrawn, living, "no-such-tree"] {
      expect public_names(id) fails e and e.message == "That family tree isn't on show."
      expect anonymous().send(Server.gallery.download(id)) fails e
        and e.kind is :not_found
        and e.message == "That family tree isn't on show."
    }
  })
}

test "a visitor downloads just what the diagram shows at that moment" with scenarios, test_tabs {
  set_time_limit(2m)
  play(() => {
    maeve = archivist()
    id = load_sample(maeve, "The Tuohys of Feakle")
    release_now(maeve, id)
    team = Map.of(maeve.send(Server.workbench.open(id)).chart.figures, it => (copy it.name, it))
    expect team["Peg Canny"].born == Span { earliest: 1876, latest: 1927 }

    preview = maeve.open_tab("/workroom/{id}/preview")
    expect preview.is_visible("About this family") and not preview.is_visible("Download GEDCOM")
    tab = open_tab("/families/{id}")
    tab.click("Download GEDCOM")
    expect tab.downloads()[0].name == "The Tuohys of Feakle.ged"
    file = tab.downloads()[0].text()
    expect file.count(" INDI\n") == 15
    for secret in ["Úna", "Kathleen", "2 SOUR", "3 SOUR", "NOTE", "_"] {
      expect not file.contains(secret)
    }

    expect records_on_one_line(file).filter(it => it.contains("@F5@")) == [
      "@I12@ INDI|1 NAME Martin /Tuohy/|1 BIRT|2 DATE 1908|1 DEAT|2 DATE 1987|1 RESI|2 PLAC Kilbarron|1 FAMC @F4@|1 FAMS @F5@",
      "@I14@ INDI|1 NAME Peg /Canny/|1 BIRT|2 DATE BET 1871 AND 1927|1 DEAT|2 DATE 1998|1 RESI|2 PLAC Maghera|1 FAMS @F5@",
      "@I15@ INDI|1 NAME Pádraig /Tuohy/|1 BIRT|2 DATE 1941|1 DEAT|2 DATE 2016|1 RESI|2 PLAC Ennis|1 FAMC @F5@",
      "@F5@ FAM|1 HUSB @I12@|1 WIFE @I14@|1 CHIL @I15@",
    ]

    amend(maeve, id, team["Pádraig Tuohy"].id, person => person.name = "Paddy Tuohy")
    tab.click("Download GEDCOM")
    next = tab.downloads()[1].text()
    expect next.count(" INDI\n") == 14
    expect records_on_one_line(next).filter(it => it.contains("Peg") or it.contains("@F5@")) == [
      "@I14@ INDI|1 NAME Peg /Canny/|1 BIRT|2 DATE BEF 1998|1 DEAT|2 DATE 1998|1 RESI|2 PLAC Maghera",
    ]
  })
}

test "new records wait for a release, even across a restart" with scenarios {
  play(() => {
    maeve = archivist()
    tuohys = release_tuohys(maeve)
    before = anonymous().send(Server.gallery.family(tuohys.id))
    _ = enter(maeve, tuohys.id, "Kit Tuohy", born(1910), [tuohys.pat])
    amend(maeve, tuohys.id, tuohys.una, it => { it.death = Death {} })
    amend(maeve, tuohys.id, tuohys.tom, it => { it.birth = born(1915).birth })
    kill()
    start([])
    expect anonymous().send(Server.gallery.family(tuohys.id)) == before
    release_now(maeve, tuohys.id)
    expect public_names(tuohys.id).size == 5
  })
}

test "a correction or a removal hides someone at once" with scenarios {
  play(() => {
    maeve = archivist()
    tuohys = release_tuohys(maeve)

    // The second of these years also contradicts his father's.
    amend(maeve, tuohys.id, tuohys.tom, it => { it.birth = born(each(1930, 1990)).birth })
    expect public_names(tuohys.id) == ["Pat Tuohy", "Nora O'Hehir"]
    nora = entry_of(maeve, tuohys.id, tuohys.nora)
    maeve.send(Server.records.remove_person(tuohys.id, Seen.of(nora)))
    expect public_names(tuohys.id) == ["Pat Tuohy"]
  })
}

test "a mother's corrected birth hides her undated son until the records agree" with scenarios {
  play(() => {
    maeve = archivist()
    id = start_tree(maeve)
    mary = enter(maeve, id, "Mary", born(1852))
    frank = enter(maeve, id, "Frank", dead(born(1850), 1900))
    _ = enter(maeve, id, "Con", undated(), [mary, frank])
    _ = enter(maeve, id, "Ann", born(1880), [mary])
    release_now(maeve, id)
    amend(maeve, id, mary, it => { it.birth = born(1952).birth })
    expect public_names(id) == ["Frank"]
    expect anonymous().send(Server.gallery.search("con")) == Results {}
    expect anonymous().send(Server.gallery.search("frank")).hits[0].child_count == 0
    amend(maeve, id, mary, it => { it.birth = born(1852).birth })
    expect public_names(id) == ["Frank", "Mary", "Ann", "Con"]
  })
}

test "someone born in 1927 appears when 2028 begins, and not before" with scenarios {
  play(() => {
    maeve = archivist()
    id = start_tree(maeve)
    for year in 1926..=1928 { _ = enter(maeve, id, "Born {year}", born(Year(year))) }
    release_now(maeve, id)
    kill()
    wait(24h * 305 + 14h)  // It's now just after 23:00 on New Year's Eve.
    start([])
    expect public_names(id) == ["Born 1926"]
    wait(1h)
    expect public_names(id) == ["Born 1926", "Born 1927"]
  })
}

test "a search covers places, and every released tree" with scenarios {
  play(() => {
    maeve = archivist()
    for (title, place) in [
      ("The Hehirs", "Ayle"), ("The Cannys", "Maghera"), ("The Boyles", "Ayle"),
    ] {
      id = start_tree(maeve, title)
      _ = enter(maeve, id, "Mary", Person { ..born(1850), place })
      release_now(maeve, id)
    }

    hits = anonymous().send(Server.gallery.search("mary ayle")).hits
    expect hits.map(hit => copy hit.tree_title).sorted() == ["The Boyles", "The Hehirs"]
    expect anonymous().send(Server.gallery.families()).map(it => copy it.heading.title)
      == ["The Boyles", "The Cannys", "The Hehirs"]
  })
}

test "hits go by their main names, and a hidden person's second name finds nobody" with scenarios {
  play(() => {
    maeve = archivist()
    id = start_tree(maeve)
    for (name, second_name, year) in [
      ("Úna Tuohy", "Agnes Canny", 1850),
      ("Bríd Canny", "Delia Canny", 1860),
      ("Aoife Tuohy", "Eva Canny", 1990),
    ] {
      _ = enter(maeve, id, name, Person { ..born(Year(year)), second_name: Name(second_name) })
    }

    release_now(maeve, id)
    results = anonymous().send(Server.gallery.search("canny"))
    expect results.total == 2
    expect results.hits.map(hit => copy hit.figure.name) == ["Bríd Canny", "Úna Tuohy"]
    expect found("eva").is_empty() and found("tuohyagnes").is_empty()
  })
}

test "a name is found though its apostrophe was typed with the fada key" with scenarios {
  play(() => {
    maeve = archivist()
    id = start_tree(maeve)
    _ = enter(maeve, id, "Ann O´Brien", born(1850))
    release_now(maeve, id)
    expect anonymous().send(Server.gallery.search("O'Brien")).total == 1
  })
}

test "a name is found however it's punctuated" with scenarios, test_tabs {
  set_time_limit(120s)
  play(() => {
    (id, typed) = (release_sean(archivist()), each(ways_to_write_sean))
    expect found(typed).map(hit => copy hit.figure.name) == ["Seán O'Brien"]
    tab = open_tab("/families/{id}")
    tab.type("Find a person", typed)
    expect tab.texts(css("[role=option]")) == ["Seán O'Brien b. 1902"]
  })
}

test "a search with no word in it finds nobody" with scenarios, test_tabs {
  set_time_limit(120s)
  play(() => {
    id = release_sean(archivist())
    typed = each("'", ",", "´ ’", "{"'".repeat(names.max_search_bytes)}z")
    expect anonymous().send(Server.gallery.search(typed)) == Results {}
    tab = open_tab("/families/{id}")
    tab.type("Find a person", typed)
    expect tab.count(css("[role=option]")) == 0
  })
}

test "a search gives the first fifty by name, and counts only the public" with scenarios {
  play(() => {
    maeve = archivist()
    id = start_tree(maeve)
    _ = enter(maeve, id, "Mary 00", undated())
    for number in reverse 11..=61 { _ = enter(maeve, id, "Mary {number}", born(1850)) }
    release_now(maeve, id)
    results = anonymous().send(Server.gallery.search("mary"))
    expect results.total == 51 and results.hits.size == 50
    expect results.hits[0].figure.name == "Mary 11" and results.hits[49].figure.name == "Mary 60"
  })
}

test "a search's first fifty are the first of all the trees together" with scenarios {
  play(() => {
    maeve = archivist()
    for first in 100..103 {
      marys = List.filled_by(55, n => "0 INDI|1 NAME Mary {first + 3 * n}|1 DEAT Y")
      release_now(maeve, import_tree(maeve, file_of(marys.join("|"))))
    }

    results = anonymous().send(Server.gallery.search("mary"))
    expect results.total == 165
    expect results.hits.map(it => it.figure.name) == List.filled_by(50, n => "Mary {100 + n}")
  })
}

test "a withdrawal that was confirmed lasts through a crash or a failing disk" with scenarios {
  set_time_limit(120s)
  play(() => {
    maeve = archivist()
    id = release_tuohys(maeve).id
    is_confirmed = simulate(() => not (maeve.send(Server.releases.withdraw(id)) fails _))
    is_on_show = not anonymous().send(Server.gallery.families()).is_empty()
    last_event = maeve.send(Server.trees.history(id, none)).items[0].summary
    expect is_on_show == (last_event == "Released the tree")
    if is_confirmed { expect not is_on_show }
  })
}

// ## What the team has taken back

test "a living woman who was given her grandmother's death goes when the entry is mended"
    with scenarios {
  play(() => {
    maeve = archivist()
    id = start_tree(maeve)
    una = enter(maeve, id, "Úna Tuohy", dead(born(1985), 1990))
    release_now(maeve, id)
    amend(maeve, id, una, it => { it.birth = born(1905).birth })
    expect public_names(id) fails e and e.message == "That family tree isn't on show."
    expect anonymous().send(Server.gallery.families()).is_empty() and found("una").is_empty()
    release_now(maeve, id)
    expect found("una").map(hit => hit.figure.born) == [Span { earliest: 1905, latest: 1905 }]
  })
}

test "a renamed father goes with the son whom he cleared, until his name is put back"
    with scenarios {
  play(() => {
    maeve = archivist()
    id = start_tree(maeve)
    pat = enter(maeve, id, "Pat", born(1850))
    _ = enter(maeve, id, "Con", undated(), [pat])
    release_now(maeve, id)
    released = anonymous().send(Server.gallery.family(id))
    expect public_names(id) == ["Pat", "Con"]
    expect released.chart.figures[1].born == Span { earliest: 1864, latest: 1920 }
    amend(maeve, id, pat, it => { it.name = "Patrick" })
    expect public_names(id) fails e and e.message == "That family tree isn't on show."
    amend(maeve, id, pat, it => { it.name = "Pat" })
    expect anonymous().send(Server.gallery.family(id)) == released
  })
}

test "a corrected place is blank until the next release, and finds nobody" with scenarios {
  play(() => {
    maeve = archivist()
    id = start_tree(maeve)
    facts = Person { ..dead(born(1902), 1979), place: "With Úna, in Ennis" }
    sean = enter(maeve, id, "Seán O'Brien", facts)
    release_now(maeve, id)
    amend(maeve, id, sean, it => {
      (it.birth, it.place, it.notes) = (born(1903).birth, "Ayle", "A smith")
    })

    [shown] = anonymous().send(Server.gallery.family(id)).chart.figures else panic("there's one")
    expect shown.born == Span { earliest: 1902, latest: 1902 } and shown.place == ""
    expect found("ennis").is_empty() and found("ayle").is_empty()
    release_now(maeve, id)
    [hit] = found("ayle") else panic("there's one")
    expect hit.figure.born == Span { earliest: 1903, latest: 1903 } and hit.figure.place == "Ayle"
  })
}

test "a second name waits for a release, and goes at once if it's changed" with scenarios {
  play(() => {
    maeve = archivist()
    Tuohys { id, pat, .. } = release_tuohys(maeve)
    without = anonymous().send(Server.gallery.family(id))
    amend(maeve, id, pat, it => { it.second_name = "Paddy Twohy" })
    expect anonymous().send(Server.gallery.family(id)) == without
    release_now(maeve, id)
    released = anonymous().send(Server.gallery.family(id))
    expect released.chart.figures[0].second_name == "Paddy Twohy"
    expect anonymous()
      .send(Server.gallery.download(id))
      .contains("1 NAME Pat /Tuohy/\n1 NAME Paddy /Twohy/\n")

    corrected: Name? = each(none, some(Name("Patsy Twohy")), some(Name("Páddy Twohy")))
    amend(maeve, id, pat, it => { it.second_name = corrected })
    expect anonymous().send(Server.gallery.family(id)) == without and found("twohy").is_empty()
    expect not anonymous().send(Server.gallery.download(id)).contains("Twohy")
    amend(maeve, id, pat, it => { it.second_name = "Paddy Twohy" })
    expect anonymous().send(Server.gallery.family(id)) == released
  })
}

test "someone whom only a recent death clears goes with a parent link, and not with a source"
    with scenarios {
  play(() => {
    maeve = archivist()
    id = start_tree(maeve)
    martin = enter(maeve, id, "Martin", dead(born(1908), 1987))
    peg = enter(maeve, id, "Peg", dead(undated(), 1998), [martin])
    release_now(maeve, id)
    amend(maeve, id, peg, it => { it.death = Death { year: 1998, source: "Death notice" } })
    expect public_names(id) == ["Martin", "Peg"]
    link = Link { parent: martin, child: peg }
    maeve.send(Server.records.remove_link(id, Seen.of(link)))
    expect public_names(id) == ["Martin"] and found("martin")[0].child_count == 0
    maeve.send(Server.records.add_link(id, Link { ..link, source: "School roll" }))
    expect public_names(id) == ["Martin", "Peg"]
  })
}

test "a corrected title and introduction are on no page" with scenarios, test_tabs {
  play(() => {
    maeve = archivist()
    was = Heading { title: "Úna Tuohy's people", district: "Feakle", introduction: "Made for Úna" }
    id = maeve.send(Server.trees.start(was))
    _ = enter(maeve, id, "Pat", born(1850))
    release_now(maeve, id)
    now = Heading { ..was, title: "The Tuohys", introduction: "Made for the center" }
    _ = maeve.send(Server.trees.describe(id, Edit.of(was, now)))

    tab = open_tab("/")
    expect tab.texts(css(".families h3")) == ["A family tree"] and tab.is_visible("Feakle")
    expect not tab.screen().contains("Made for")
    tab.type("Search", "pat")
    wait(1s)
    expect tab.texts(css(".hits small")) == ["b. 1850", "A family tree"]
    tab.click("Pat")
    tab.click("Close")
    expect tab.texts(css("h1")) == ["A family tree"] and tab.is_visible("Feakle")
    expect tab.is_visible("About this family") and not tab.screen().contains("Made for")
  })
}

// ## Through the page

test "a visitor browses a diagram of the public people" with scenarios, test_tabs {
  play(() => {
    _ = release_tuohys(archivist())
    tab = open_tab("/")
    expect tab.is_visible("See 3 people")
    tab.click("The Tuohys")
    expect cards(tab)
      == [
        "Pat Tuohy b. 1880–1885 d. 1950",
        "Nora O'Hehir b. 1850–1906 d. year unknown",
        "Tom Tuohy b. 1920",
      ].join(" ")
    expect tab.count(css("svg[aria-label=People] path")) == 2

    tab.click("Select Pat Tuohy")
    expect tab.texts(css(".facts dd")) == ["1880–1885", "1950"]
    expect tab.texts(css(".panel h3")) == ["0 parents shown", "1 child shown"]
    tab.click("Tom Tuohy")
    expect tab.texts(css("[aria-label=parents] button")) == ["Pat Tuohy", "Nora O'Hehir"]
    tab.click("Nora O'Hehir")
    expect tab.texts(css(".facts .inferred")) == ["1850–1906"]
  })
}

test "a visitor's panel has both names, and the box only the first" with scenarios, test_tabs {
  play(() => {
    maeve = archivist()
    id = start_tree(maeve)
    _ = enter(maeve, id, "Mary Tuohy", Person { ..born(1871), second_name: "Mary O'Brien" })
    release_now(maeve, id)
    tab = open_tab("/families/{id}")
    tab.click("Select Mary Tuohy")
    expect tab.texts(css(".panel h2, .panel .second-name")) == ["Mary Tuohy", "also Mary O'Brien"]
    expect cards(tab) == "Mary Tuohy b. 1871"
  })
}

test "a visitor finds Mary Tuohy once, by either name or by both" with scenarios, test_tabs {
  set_time_limit(2m)
  play(() => {
    maeve = archivist()
    id = load_sample(maeve, "The Tuohys of Feakle")
    desk = maeve.open_tab("/workroom/{id}?tab=people")
    desk.click("Mary Tuohy")
    desk.click("Edit")
    desk.type("Also known as", "Mary O'Brien")
    desk.click("Save")
    expect maeve.send(Server.trees.history(id, none)).items[0].summary
      == "Corrected Mary Tuohy: changed the second name"
    release_now(maeve, id)

    tab = open_tab("/")
    for typed in ["mary obrien", "tuohy obrien", "mary", "ayle obrien mary"] {
      tab.type("Search", typed)
      wait(1s)
      expect tab.is_visible("1 person found")
      expect tab.texts(css(".hits a, .hits .second-name")) == ["Mary Tuohy", "also Mary O'Brien"]
    }

    tab.type("Search", "obrien")
    wait(1s)
    expect tab.texts(css(".hits a")) == ["Mary Tuohy", "Seán O'Brien", "Thomas O'Brien"]
    tab.click("Mary Tuohy")
    expect tab.texts(css(".panel h2, .panel .second-name")) == ["Mary Tuohy", "also Mary O'Brien"]
    expect not cards(tab).contains("Mary O'Brien") and not cards(tab).contains("also")
    tab.type("Find a person", "mary obrien")
    expect tab.texts(css("[role=option] .second-name")) == ["also Mary O'Brien"]
    expect tab.count(css("[role=option]")) == 1
    expect anonymous()
      .send(Server.gallery.download(id))
      .contains("1 NAME Mary /Tuohy/\n1 NAME Mary /O'Brien/\n")
  })
}

test "a visitor searches, follows a result, and loses it when it's withdrawn"
    with scenarios, test_tabs {
  play(() => {
    (maeve, tab) = (archivist(), open_tab("/"))
    expect tab.is_visible("No trees are on show yet. Please call again.")
    id = release_tuohys(maeve).id
    tab.type("Search", "úna")
    wait(1s)
    expect tab.is_visible("0 people found")
    tab.type("Search", "tuohy")
    wait(1s)
    expect tab.is_visible("2 people found")
      and tab.texts(css(".hits a")) == ["Pat Tuohy", "Tom Tuohy"]
    expect tab.texts(css(".hits .badge")) == ["1 child shown"]
      and tab.is_visible("b. 1880–1885 · d. 1950")

    tab.click("Tom Tuohy")
    expect tab.texts(css(".panel h2")) == ["Tom Tuohy"]
    maeve.send(Server.releases.withdraw(id))
    wait(15s)
    expect tab.is_visible("That family tree isn't on show.")
  })
}
