import tasks
import test_tabs { BrowserTab, css }
import server/scenarios { TestClient, anonymous, kill, set_disk_fault, start, wait }
import ./chart { Figure }
import ./family { Birth, Death, Person, Span }
import ./gallery
import ./helpers/gedcom_text { file_of }
import ./helpers/importing { import_tree, summary_of, tuohy_file }
import ./helpers/staff { archivist, genealogist }
import ./helpers/stock_trees { enter_tuohys }
import ./helpers/workroom { entry_of, release_now }
import ./main { play }
import ./trees
import ./workbench

fn figures(member: TestClient, tree_id: Str) -> Map<Text, Figure> {
  Map.of(member.send(Server.workbench.open(tree_id)).chart.figures, it => (copy it.name, it))
}

fn entered(member: TestClient, tree_id: Str, name: Str) -> Person {
  id = figures(member, tree_id)[name].id
  entry_of(member, tree_id, id).person
}

fn public_after_release(maeve: TestClient, tree_id: Str) -> List<Figure> {
  release_now(maeve, tree_id)
  anonymous().send(Server.gallery.family(tree_id)).chart.figures
}

test "a file is looked over, and only saved once it's confirmed" with scenarios {
  play(() => {
    ann = genealogist("ann")
    expect summary_of(ann, tuohy_file) == Summary {
      people_count: 3,
      link_count: 2,
      contradiction_count: 0,
      warnings: [],
      skipped: [Skipped { tag: "MARR", count: 1 }],
    }

    expect ann.send(Server.trees.list()).is_empty()

    id = import_tree(ann, tuohy_file)
    expect entered(ann, id, "Pat Tuohy") == Person {
      name: "Pat Tuohy",
      place: "Kilbarron",
      birth: Birth { earliest: 1831, latest: 1841, source: "Census of 1901, house 4" },
      death: Death { year: 1899 },
    }

    expect entered(ann, id, "John Tuohy").birth == Birth { latest: 1868 }
    expect figures(ann, id)["John Tuohy"].born == Span { earliest: 1845, latest: 1868 }
    expect figures(ann, id)["Ellen Hehir"].born == Span { earliest: 1775, latest: 1854 }
    expect ann.send(Server.trees.history(id, none)).items.map(it => "{it.author}: {it.summary}")
      == ["ann: Imported 3 people from a GEDCOM file"]
    expect anonymous().send(Server.gallery.search("tuohy")).total == 0

    // A line number as an id would show visitors where the hidden people are.
    shown = public_after_release(archivist(), id)
    expect shown.size == 3 and shown.all(it => it.id > 1_000_000)
  })
}

test "of many kinds of birth date, only one that ends over a century ago is public" with scenarios {
  play(() => {
    maeve = archivist()
    cases = [
      ("BEF 1811", Birth { latest: 1811 }),
      ("AFT JUN 1920", Birth { earliest: 1920 }),
      ("EST 2025", Birth { earliest: 2020, latest: 2027 }),
      ("ABT 1923", Birth { earliest: 1918, latest: 1928 }),
      ("1920|1 BIRT|2 DATE 1931", Birth { earliest: 1920, latest: 1931 }),
      ("about the Famine", Birth {}),
      ("2031", Birth {}),
      ("BET 1840 AND 1830", Birth {}),
    ]

    records = List.filled_by(8, n => "0 INDI|1 NAME P{n}|1 BIRT|2 DATE {cases[n].0}")
    file = file_of(records.join("|"))
    expect summary_of(maeve, file).warnings.map(it => it.person) == ["P5", "P6", "P7"]
    id = import_tree(maeve, file)
    for n, (_, birth) in cases { expect entered(maeve, id, "P{n}").birth == birth }
    expect public_after_release(maeve, id).map(it => it.name) == ["P0"]
  })
}

test "someone who was born after 1880 and baptized in 1885 is public" with scenarios {
  play(() => {
    maeve = archivist()
    file = file_of("0 INDI|1 BIRT|2 DATE AFT 1880|1 CHR|2 DATE 6 JUN 1885")
    expect summary_of(maeve, file).warnings.is_empty()
    expect public_after_release(maeve, import_tree(maeve, file)).map(it => it.born)
      == [Span { earliest: 1880, latest: 1885 }]
  })
}

test "an empty or a denied death makes nobody public" with scenarios {
  play(() => {
    maeve = archivist()
    deaths = [" Y", "|2 DATE ABT 2001", "", " N", "|2 DATE Living"]
    records = List.filled_by(5, n => "0 INDI|1 NAME P{n}|1 BIRT|2 DATE 1950|1 DEAT{deaths[n]}")
    file = file_of(records.join("|"))
    expect summary_of(maeve, file).warnings.map(it => it.person) == ["P1", "P2", "P3", "P4"]
    id = import_tree(maeve, file)
    for n in 0..5 {
      expect entered(maeve, id, "P{n}").death == if n < 2 { some(Death {}) } else { none }
    }

    expect public_after_release(maeve, id).map(it => it.name) == ["P0", "P1"]
  })
}

test "someone who was last known alive in 2020 stays hidden" with scenarios {
  play(() => {
    maeve = archivist()
    deaths = ["|2 DATE AFT 2020", " Y|2 DATE AFT 2020", "|2 DATE BEF 2020"]
    records = List.filled_by(3, n => "0 INDI|1 NAME P{n}|1 BIRT|2 DATE 1955|1 DEAT{deaths[n]}")
    file = file_of(records.join("|"))
    expect summary_of(maeve, file).warnings.map(it => "{it.person}: {it.message}") == [
      "P0: A death was left out, since it's dated only with AFT, which may mean “last known alive”.",
      "P1: The death was kept without its date “AFT 2020”, since it isn't a plain date.",
      "P2: The death was kept without its date “BEF 2020”, since it isn't a plain date.",
    ]
    id = import_tree(maeve, file)
    for n in 0..3 {
      expect entered(maeve, id, "P{n}").death == if n == 0 { none } else { some(Death {}) }
    }

    expect public_after_release(maeve, id).map(it => it.name) == ["P1", "P2"]
  })
}

test "a mother's birth clears her son, but not if he was adopted" with scenarios {
  play(() => {
    maeve = archivist()
    for pedigree in ["|2 PEDI adopted", "|2 PEDI birth", ""] {
      file = file_of(
        "0 @A@ INDI|1 NAME Ann|1 BIRT|2 DATE 1850|0 @C@ INDI|1 NAME Con|1 FAMC @F@{pedigree}|0 @F@ FAM|1 WIFE @A@|1 CHIL @C@"
      )
      summary = summary_of(maeve, file)
      con = public_after_release(maeve, import_tree(maeve, file))
        .first_where(it => it.name == "Con")
      if pedigree.contains("adopted") {
        expect (summary.link_count, summary.warnings.size) == (0, 1) and con is none
      } else {
        expect (summary.link_count, summary.warnings.size) == (1, 0)
        expect con?.born == Span { earliest: 1864, latest: 1920 }
      }
    }
  })
}

// Ann was born in 1850, and Con has no dates. Each argument has further lines, starting with a |.
fn ann_and_con(
  under_con: Str = "",
  under_famc: Str = "",
  under_chil: Str = "",
  others: Str = "",
) -> Text {
  con = "0 @C@ INDI|1 NAME Con|1 FAMC @F@{under_famc}{under_con}"
  fam = "0 @F@ FAM|1 WIFE @A@|1 CHIL @C@{under_chil}"
  file_of("0 @A@ INDI|1 NAME Ann|1 BIRT|2 DATE 1850|{con}|{fam}{others}")
}

fn warnings_of(member: TestClient, file: Str) -> List<Text> {
  summary_of(member, file).warnings.map(it => "{it.person}: {it.message}")
}

fn parents_in(member: TestClient, tree_id: Str) -> List<Text> {
  drawn = member.send(Server.workbench.open(tree_id)).chart
  drawn.figures.filter(it => drawn.descents.any(link => link.parent == it.id)).map(it => it.name)
}

test "a child who is adopted, disproven or a stepchild isn't cleared by that mother"
    with scenarios {
  play(() => {
    maeve = archivist()
    cases = [
      (ann_and_con(under_con: "|1 ADOP|2 DATE 1935"), "an ADOP doesn't say which FAM adopted them"),
      (ann_and_con(under_famc: "|2 STAT disproven"), "the STAT is “disproven”"),
      (ann_and_con(under_chil: "|2 _MREL Step"), "the _MREL is “Step”"),
    ]

    for (file, why) in cases {
      expect warnings_of(maeve, file) == ["Con: The link to Ann was left out, since {why}."]
      id = import_tree(maeve, file)
      expect parents_in(maeve, id).is_empty()
      expect public_after_release(maeve, id).map(it => it.name) == ["Ann"]
    }
  })
}

test "a child who is proven or natural is cleared by his mother" with scenarios {
  play(() => {
    maeve = archivist()
    for file in [
      ann_and_con(under_famc: "|2 STAT Proven"),
      ann_and_con(under_chil: "|2 _MREL natural"),
    ] {
      expect warnings_of(maeve, file).is_empty()
      con = public_after_release(maeve, import_tree(maeve, file))
        .first_where(it => it.name == "Con")
      expect con?.born == Span { earliest: 1864, latest: 1920 }
    }
  })
}

test "a stepmother's birth doesn't narrow her husband's son's" with scenarios {
  play(() => {
    maeve = archivist()
    pat = "|1 HUSB @P@|0 @P@ INDI|1 NAME Pat|1 BIRT|2 DATE 1905"
    file = ann_and_con(under_chil: "|2 _FREL Natural|2 _MREL Step", others: pat)
    expect warnings_of(maeve, file)
      == ["Con: The link to Ann was left out, since the _MREL is “Step”."]
    id = import_tree(maeve, file)
    expect parents_in(maeve, id) == ["Pat"]
    expect figures(maeve, id)["Con"].born == Span { earliest: 1919, latest: 1975 }
    expect public_after_release(maeve, id).map(it => it.name) == ["Ann", "Pat"]
  })
}

test "an adopted child of two FAMs is only linked to one that's known not to have adopted him"
    with scenarios {
  play(() => {
    ann = genealogist("ann")
    kate = "|0 @K@ INDI|1 NAME Kate|1 BIRT|2 DATE 1900|0 @G@ FAM|1 WIFE @K@|1 CHIL @C@"
    cases: List<(Str, Str, List<Text>, Int)> = [
      ("|1 ADOP|2 FAMC @G@", "", ["Ann"], 1),
      ("|1 ADOP", "", [], 2),
      ("|1 ADOP", "|2 PEDI birth", ["Ann"], 1),
    ]

    for (under_con, under_famc, parents, warning_count) in cases {
      file = ann_and_con(under_con: under_con, under_famc: under_famc, others: kate)
      expect warnings_of(ann, file).size == warning_count
      expect parents_in(ann, import_tree(ann, file)) == parents
    }
  })
}

test "a mother stays linked through her unmarked FAM, unless a _MREL is about her" with scenarios {
  play(() => {
    maeve = archivist()
    people = [("Pat", 1845), ("Ann", 1850), ("Tom", 1840)].map(
      ((name, year)) => "0 @{name}@ INDI|1 NAME {name}|1 BIRT|2 DATE {year}"
    )
    con = "0 @C@ INDI|1 NAME Con|1 ADOP|2 FAMC @G@"
    first = "0 @F@ FAM|1 HUSB @Pat@|1 WIFE @Ann@|1 CHIL @C@"
    second = "0 @G@ FAM|1 HUSB @Tom@|1 WIFE @Ann@|1 CHIL @C@"
    records = "{con}|{people.join("|")}|{first}|{second}"
    adopted = "was left out, since an ADOP says that this FAM adopted them."
    expect summary_of(maeve, file_of(records)).warnings == [
      Warning { line: 4, person: "Con", message: "The link to Tom {adopted}" },
      Warning { line: 4, person: "Con", message: "The link to Ann {adopted}" },
    ]

    cases: List<(Str, List<Text>, Span)> = [
      ("", ["Pat", "Ann"], Span { earliest: 1864, latest: 1915 }),
      ("|2 _MREL Step", ["Pat"], Span { earliest: 1859, latest: 1915 }),
    ]

    for (mark, parents, born) in cases {
      id = import_tree(maeve, file_of("{records}{mark}"))
      expect parents_in(maeve, id) == parents
      expect public_after_release(maeve, id).first_where(it => it.name == "Con")?.born == born
    }
  })
}

test "a file that's refused leaves no tree, and one of a thousand people is imported"
    with scenarios {
  play(() => {
    ann = genealogist("ann")
    refused: List<(List<u8>, Str)> = [
      (file_of("0 INDI|".repeat(1_001)).bytes, "over 1,000 people"),
      ("0 HEAD\n0 INDI\n".bytes, "doesn't end with TRLR"),
      (concat(["0 HEAD\n0 INDI\n1 NAME Se", [0xe1], "n\n0 TRLR"]), "Line 3 isn't UTF-8"),
      (file_of("0 @I1@ INDI|0 @I1@ INDI").bytes, "Line 3 repeats the id @I1@"),
    ]

    for (file, reason) in refused {
      expect summary_of(ann, file) fails e and e.kind is :invalid and e.message.contains(reason)
      expect import_tree(ann, file) fails e and e.kind is :invalid and e.message.contains(reason)
    }

    expect ann.send(Server.trees.list()).is_empty()
    _ = import_tree(ann, "\u{feff}{file_of("0 INDI|".repeat(1_000)).replace("\n", "\r\n")}")
    expect ann.send(Server.trees.list()).map(it => it.people_count) == [1_000]
  })
}

test "a contradiction is counted and saved, and stops a release" with scenarios {
  play(() => {
    maeve = archivist()
    file = file_of(
      "0 @A@ INDI|1 BIRT|2 DATE 1800|0 @B@ INDI|1 BIRT|2 DATE 1805|0 FAM|1 HUSB @A@|1 CHIL @B@"
    )
    expect summary_of(maeve, file).contradiction_count == 1
    id = import_tree(maeve, file)
    expect maeve.send(Server.workbench.open(id)).disputes.size == 1
    expect release_now(maeve, id) fails e and e.message.contains("records contradict each other")
  })
}

test "a visitor can't look a file over or import it" with scenarios {
  play(() => {
    expect summary_of(anonymous(), tuohy_file) fails e and e.kind is :signed_out
    expect import_tree(anonymous(), tuohy_file) fails e and e.kind is :signed_out
  })
}

test "imports at once each make a whole tree, and change no other" with scenarios {
  play(() => {
    members = [genealogist("ann"), genealogist("bo"), archivist()]
    other = enter_tuohys(members[0]).id
    before = members[0].send(Server.workbench.open(other))
    made = tasks.map(members, member => import_tree(member, tuohy_file))
    kill()
    start([])
    expect Set.of(made).size == 3 and members[0].send(Server.trees.list()).size == 4
    for id in made {
      drawn = members[0].send(Server.workbench.open(id)).chart
      expect (drawn.figures.size, drawn.descents.size) == (3, 2)
    }

    expect members[0].send(Server.workbench.open(other)) == before
  })
}

test "an import that can't be saved leaves nothing behind" with scenarios {
  play(() => {
    ann = genealogist("ann")
    set_disk_fault(:full)
    expect import_tree(ann, tuohy_file) fails e and e.kind is :unreachable
    set_disk_fault(:ok)
    kill()
    start([])
    expect ann.send(Server.trees.list()).is_empty()
  })
}

// ## The page

fn choose(tab: BrowserTab, name: Str, bytes: [u8]) {
  tab.add_file(name, "text/plain", bytes)
  tab.drop_files(css(".import-file"), [name])
}

test "the genealogist sees a file's counts, and cancels or confirms" with scenarios, test_tabs {
  set_time_limit(2m)
  play(() => {
    ann = genealogist("ann")
    tab = ann.open_tab("/workroom")
    for button in ["Cancel", "Import the tree"] {
      expect ann.send(Server.trees.list()).is_empty()
      tab.click("Import GEDCOM")
      tab.type("Title", "The Tuohys")
      expect tab.is_disabled("Import the tree")
      tab.add_file("tuohy.ged", "text/plain", tuohy_file)
      tab.type(css("input[type=file]"), "tuohy.ged")
      expect tab.texts(css(".findings dt")) == ["People", "Links", "Contradictions", "Warnings"]
      expect tab.texts(css(".findings dd")) == ["3", "2", "0", "0"]
      expect tab.is_visible("Skipped: 1 MARR")
      tab.click(button)
    }

    expect tab.texts(css("h1")) == ["The Tuohys"] and tab.count(css(".person")) == 3
  })
}

test "a refusal and warnings are shown, each for the latest file" with scenarios, test_tabs {
  set_time_limit(2m)
  play(() => {
    tab = genealogist("ann").open_tab("/workroom")
    tab.click("Import GEDCOM")
    choose(tab, "tuohy.ged", tuohy_file)
    choose(tab, "twice.ged", file_of("0 @I1@ INDI|0 @I1@ INDI"))
    expect tab.has_text(css("dialog"), "Line 3 repeats the id @I1@.")
    expect tab.is_disabled("Import the tree") and tab.count(css(".findings")) == 0

    choose(tab, "odd.ged", file_of("0 INDI|1 NAME Seán|1 DEAT N|0 INDI|1 BIRT|2 DATE 2031"))
    expect not tab.has_text(css("dialog"), "repeats the id")
    expect tab.texts(css(".findings dd")) == ["2", "0", "0", "2"]
    expect tab.texts(css("dialog tbody td")) == [
      "4",
      "Seán",
      "A death was left out, since it says N.",
      "7",
      "Unknown",
      "The birth date “2031” was left out, since it's unusable.",
    ]
    tab.type(css("dialog input[type=search]"), "sean")
    expect tab.count(css("dialog tbody tr")) == 1
  })
}

test "a long warning is read whole without scrolling sideways" with scenarios, test_tabs {
  set_time_limit(2m)
  play(() => {
    tab = genealogist("ann").open_tab("/workroom")
    tab.resize(1280, 800)
    tab.click("Import GEDCOM")
    baptized = "0 INDI|1 NAME Bridget /Moloney/|1 CHR|2 DATE ABT 1885"
    unbroken = "0 INDI|1 NAME {"W".repeat(80)}|1 BIRT|2 DATE {"W".repeat(80)}"
    choose(tab, "long.ged", file_of(each(baptized, "{baptized}|{unbroken}")))
    expect tab.is_visible("The baptism date “ABT 1885” was left out, since it isn't a plain date.")
    expect not tab.overflows_horizontally(css("dialog, dialog :has(> table), dialog td"))
  })
}

test "an import whose reply is lost is saved once" with scenarios, test_tabs {
  set_time_limit(2m)
  play(() => {
    ann = genealogist("ann")
    tab = ann.open_tab("/workroom")
    tab.click("Import GEDCOM")
    choose(tab, "tuohy.ged", tuohy_file)
    tab.type("Title", "The Tuohys")
    tab.set_network(:lost_reply(1))
    tab.click("Import the tree")
    wait(2m)
    expect tab.texts(css("h1")) == ["The Tuohys"]
    expect ann.send(Server.trees.list()).map(it => it.people_count) == [3]
  })
}
