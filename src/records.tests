import tasks
import test_tabs { BrowserTab, css }
import server/scenarios { TestClient, anonymous, kill, start, wait }
import ./family { Birth, Death }
import ./gallery
import ./helpers/families { born, dead, undated }
import ./helpers/gedcom_text { file_of }
import ./helpers/importing { import_tree }
import ./helpers/screens { cards }
import ./helpers/staff { archivist, genealogist }
import ./helpers/stock_trees { enter_tuohys }
import ./helpers/workroom { amend, enter, entry_of, release_now, start_tree }
import ./main { play }
import ./tree { Heading }
import ./trees
import ./workbench

fn summaries(member: TestClient, tree_id: Str) -> List<Text> {
  member.send(Server.trees.history(tree_id, none)).items.map(event => copy event.summary)
}

test "each change is in the history, with the dates that it replaced" with scenarios {
  play(() => {
    ann = genealogist("ann")
    id = start_tree(ann)
    (pat, una) = (enter(ann, id, "Pat", born(1850)), enter(ann, id, "Úna", undated()))
    link = Link { parent: pat, child: una }
    ann.send(Server.records.add_link(id, link))
    ann.send(Server.records.remove_link(id, Seen.of(link)))
    (before, after) =
      (Person { ..born(1850), name: "Pat" }, Person { ..dead(born(1851)), name: "Pat" })
    _ = genealogist("bo").send(Server.records.edit_person(id, pat, Edit.of(before, after)))
    _ = ann.send(Server.records.edit_person(id, pat, Edit.of(after, after)))
    expect summaries(ann, id) == [
      "Corrected Pat: born in 1850 → born in 1851; no death recorded → died, year unknown",
      "Unlinked Pat as a parent of Úna",
      "Linked Pat as a parent of Úna",
      "Added Úna",
      "Added Pat",
      "Started the tree",
    ]
    expect ann.send(Server.trees.history(id, none)).items[..2].map(it => copy it.author)
      == ["bo", "ann"]
  })
}

test "the history tells of notes that were wiped along with a correction" with scenarios {
  play(() => {
    ann = genealogist("ann")
    id = start_tree(ann)
    pat = enter(ann, id, "Pat", Person { ..born(1850), notes: "Left for Boston" })
    amend(ann, id, pat, it => { it = Person { ..born(1851), name: "Pat" } })
    expect summaries(ann, id)[0] == "Corrected Pat: born in 1850 → born in 1851; changed the notes"
  })
}

test "a link or a year that can't be right is refused, with the reason" with scenarios {
  play(() => {
    ann = genealogist("ann")
    id = start_tree(ann)
    pat = enter(ann, id, "Pat", undated())
    una = enter(ann, id, "Úna", born(2027), [pat])
    outsider = enter(ann, start_tree(ann), "Tom", undated())
    expect ann.send(Server.records.add_link(id, Link { parent: pat, child: pat })) fails e
      and e.message == "Nobody can be their own parent."
    expect ann.send(Server.records.add_link(id, Link { parent: pat, child: una })) fails e
      and e.message == "Pat is already a parent of Úna."
    expect enter(ann, id, "Kit", undated(), [outsider]) fails e
      and e.message == "That person is no longer in this tree."
    for person in [born(2028), dead(undated(), 2028)] {
      expect enter(ann, id, "Kit", person) fails e and e.message == "The year 2028 hasn't come yet."
      change = Edit.of(Person { name: "Pat" }, person)
      expect ann.send(Server.records.edit_person(id, pat, change)) fails e
        and e.message == "The year 2028 hasn't come yet."
    }

    expect summaries(ann, id).size == 3
  })
}

test "of four genealogists who each add a parent at once, two succeed" with scenarios {
  play(() => {
    team = ["ann", "bo", "cy", "di"].map(name => genealogist(name))
    id = start_tree(team[0])
    relatives = Relatives { child: enter(team[0], id, "Úna", undated()) }
    simulate(only: [], () => {
      adding = Server.records.add_person(id, relatives, undated())
      replies = tasks.map_index(team.size, i => team[i].post_call(adding))
      expect replies.count(reply => reply.status() == 200) == 2
      expect replies.count(reply => reply.contains("already has two parents")) == 2
    })
  })
}

test "a screen that's behind can't overwrite a person, or remove one who has gained a child"
    with scenarios {
  play(() => {
    (ann, bo) = (genealogist("ann"), genealogist("bo"))
    id = start_tree(ann)
    (pat, before) = (enter(ann, id, "Pat", undated()), Person { name: "Pat" })
    _ = bo.send(Server.records.edit_person(id, pat, Edit.of(before, dead(before))))
    expect ann.send(Server.records.edit_person(id, pat, Edit.of(before, born(1850)))) fails e
      and e.code == "changed_elsewhere"

    var seen = Entry { id: pat, person: dead(before), links: [] }
    una = enter(bo, id, "Úna", undated(), [pat])
    expect ann.send(Server.records.remove_person(id, Seen.of(seen))) fails e
      and e.code == "changed_elsewhere"
    seen.links.push(Link { parent: pat, child: una })
    ann.send(Server.records.remove_person(id, Seen.of(seen)))
    expect summaries(ann, id)[0] == "Removed Pat"
  })
}

test "a person is added once, even if that's sent again after a restart" with scenarios {
  play(() => {
    ann = genealogist("ann")
    (id, same_call) = (start_tree(ann), ann.with_header("idempotency-key", "k1"))
    pat = enter(same_call, id, "Pat", born(1850))
    kill()
    start([])
    expect enter(same_call, id, "Pat", born(1850)) == pat
    expect summaries(ann, id) == ["Added Pat", "Started the tree"]
  })
}

// ## Through the page

test "a genealogist is told of each slip, and then adds and corrects a person"
    with scenarios, test_tabs {
  play(() => {
    ann = genealogist("ann")
    tab = ann.open_tab("/workroom/{start_tree(ann)}")
    tab.click("Add a person")
    tab.type("Name", "Pat Tuohy")
    tab.type("Earliest birth year", "1850")
    slips = [
      ("185", "Enter a year of four digits, such as 1864."),
      ("1849", "The earliest year can't be after the latest."),
      ("2855", "The year 2855 hasn't come yet."),
    ]

    for (latest, message) in slips {
      tab.type("Latest birth year", latest)
      tab.click("Add")
      expect tab.has_text(css("dialog"), message)
    }

    tab.type("Latest birth year", "1855")
    tab.set_network(:lost_reply(1))
    tab.click("Add")
    wait(45s)
    expect cards(tab) == "Pat Tuohy b. 1850–1855"

    tab.click("Edit")
    tab.click("A death is recorded")
    tab.type("Year of death", "1853")
    tab.click("Save")
    expect cards(tab) == "Pat Tuohy b. 1850–1853 d. 1853"
    tab.click("Edit")
    tab.click("A death is recorded")
    tab.click("Save")
    expect cards(tab) == "Pat Tuohy b. 1850–1855"
  })
}

test "a second name may have 80 characters, and spaces alone mean none" with scenarios, test_tabs {
  play(() => {
    ann = genealogist("ann")
    id = start_tree(ann)
    tab = ann.open_tab("/workroom/{id}")
    tab.click("Add a person")
    tab.type("Name", "Mary Tuohy")
    tab.type("Also known as", "é".repeat(81))
    tab.click("Add")
    expect tab.texts(css(".fields > div:nth-child(2) .field-error"))
      == ["Enter a name of up to 80 characters."]
    expect summaries(ann, id) == ["Started the tree"]

    tab.type("Also known as", "é".repeat(80))
    tab.click("Add")
    expect tab.texts(css(".panel .second-name")) == ["also {"é".repeat(80)}"]

    tab.click("Edit")
    tab.type("Also known as", each("", "   ", "\u{a0}", " ".repeat(81)))
    tab.click("Save")
    expect tab.count(css(".second-name")) == 0
    expect summaries(ann, id)[0] == "Corrected Mary Tuohy: changed the second name"
    expect ann.send(Server.trees.download(id)).count("1 NAME Mary /Tuohy/\n0 TRLR") == 1
  })
}

test "a source and a place of two lines are edited without running their words together"
    with scenarios, test_tabs {
  play(() => {
    maeve = archivist()
    source = "2 SOUR Register of baptisms, p. 12|3 CONT 4 June 1830"
    file = file_of("0 INDI|1 NAME Pat|1 BIRT|2 DATE 1830|2 PLAC Ayle|3 CONT Feakle|{source}")
    id = import_tree(maeve, file)
    release_now(maeve, id)
    tab = maeve.open_tab("/workroom/{id}")
    for button in ["Select Pat", "Edit"] { tab.click(button) }
    expect tab.value("Townland or place") == "Ayle Feakle"
    expect tab.value("Source for the birth") == "Register of baptisms, p. 12 4 June 1830"
    tab.type("Source for the birth", "{tab.value("Source for the birth")} (film)")
    tab.click("Save")

    [shown] = anonymous().send(Server.gallery.family(id)).chart.figures else panic("there's one")
    expect shown.place == "Ayle\nFeakle"
    expect entry_of(maeve, id, shown.id).person.birth.source
      == "Register of baptisms, p. 12 4 June 1830 (film)"
    expect summaries(maeve, id)[0] == "Corrected Pat: changed the birth's source"
  })
}

const line_breaks: [Str] = ["\n", "\r", "\r\n", "\u{b}", "\u{c}", "\u{85}", "\u{2028}", "\u{2029}"]

// Every line break, with the spaces and tabs that a form might be tempted to tidy.
fn untidy() -> Text { "\n a{line_breaks.join("b")}c\n\nd\te \n" }
const untidy_on_one_line = "  a b b b b b b b c  d\te  "

// Saves a form once for each one-line text field. That one is edited, the next is typed in and put
// back, and the rest are left alone. `saved` gives their texts in order, and then any longer ones.
fn expect_only_edits_to_be_saved(
  tab: BrowserTab,
  opener: Str,
  labels: [Str],
  saved: fn() -> List<Text>,
) {
  var expected = saved()
  for index, label in labels {
    tab.click(opener)
    expect tab.count(css("dialog input:not([type=checkbox], [inputmode=numeric])")) == labels.size
    expect tab.value(label) == untidy_on_one_line
    tab.type(label, "{untidy_on_one_line}f")
    if labels.get(index + 1) is some(next) {
      for typed in ["slip", untidy_on_one_line] { tab.type(next, typed) }
    }

    tab.click("Save")
    expected[index] = "{untidy_on_one_line}f"
    expect saved() == expected
  }
}

test "each of a person's fields shows line breaks as spaces, and only changes if it's edited"
    with scenarios, test_tabs {
  set_time_limit(120s)
  play(() => {
    (ann, text) = (genealogist("ann"), untidy())
    id = start_tree(ann)
    (birth, death) = (Birth { source: text }, Death { source: text })
    person = Person { name: text, second_name: text, place: text, birth, death, notes: text }
    pat = enter(ann, id, text, person)
    labels = [
      "Name",
      "Also known as",
      "Townland or place",
      "Source for the birth",
      "Source for the death",
    ]
    expect_only_edits_to_be_saved(
      ann.open_tab("/workroom/{id}?person={pat}"),
      "Edit",
      labels,
      () => {
        Person { name, second_name, place, birth: born, death: died, notes } =
          entry_of(ann, id, pat).person
        [name, second_name else "", place, born.source, died?.source else "", notes]
      },
    )
  })
}

test "each of a heading's fields shows line breaks as spaces, and only changes if it's edited"
    with scenarios, test_tabs {
  play(() => {
    (ann, text) = (genealogist("ann"), untidy())
    id = ann.send(Server.trees.start(Heading { title: text, district: text, introduction: text }))
    (tab, opener) = (ann.open_tab("/workroom/{id}"), "Edit the title and introduction")
    expect_only_edits_to_be_saved(tab, opener, ["Title", "District"], () => {
      Heading { title, district, introduction } = ann.send(Server.workbench.open(id)).heading
      [title, district, introduction]
    })
  })
}

test "a colleague's place of two lines comes into an open form, and is kept"
    with scenarios, test_tabs {
  play(() => {
    ann = genealogist("ann")
    id = start_tree(ann)
    pat = enter(ann, id, "Pat", Person { ..undated(), place: "Ayle\nFeakle" })
    tab = ann.open_tab("/workroom/{id}?person={pat}")
    tab.click("Edit")
    tab.type("Name", "Pat Tuohy")
    amend(genealogist("bo"), id, pat, it => { it.place = "Glendree\nTulla" })
    wait(15s)
    expect tab.value("Townland or place") == "Glendree Tulla"
    for _ in 0..2 { tab.click("Save") }  // The first press is stopped, to show what has changed.
    expect entry_of(ann, id, pat).person == Person { name: "Pat Tuohy", place: "Glendree\nTulla" }
  })
}

test "removing a person widens their mother's years on a colleague's screen"
    with scenarios, test_tabs {
  play(() => {
    (ann, bo) = (genealogist("ann"), genealogist("bo"))
    address = "/workroom/{enter_tuohys(ann).id}"
    (tab, colleague) = (ann.open_tab(address), bo.open_tab(address))
    tab.click("Select Úna Tuohy")
    tab.click("Remove")
    expect tab.is_visible("Their dates, notes and 2 links will be removed too.")
    tab.click("Remove them")
    wait(15s)
    expect colleague.texts(css(".person .inferred")) == ["b. 1850–1906"]
    expect colleague.count(css(".person")) == 3
  })
}

test "a genealogist adds a couple's child, and then gives her another mother"
    with scenarios, test_tabs {
  play(() => {
    ann = genealogist("ann")
    tab = ann.open_tab("/workroom/{enter_tuohys(ann).id}")
    (parents, children) = (css("[aria-label=parents] .link"), css("[aria-label=children] .link"))
    tab.click("Select Pat Tuohy")
    tab.click("Add a child")
    tab.type("Name", "Kit Tuohy")
    tab.type("Other parent", "Nora O'Hehir")
    tab.type("Source for the link", "School roll")
    tab.click("Add")
    expect tab.texts(children) == ["Tom Tuohy", "Úna Tuohy", "Kit Tuohy"]
    expect tab.is_visible("Source: School roll")

    tab.click("Kit Tuohy")
    expect tab.texts(css(".facts .inferred")) == ["1894–1951"]
    expect tab.texts(parents) == ["Pat Tuohy", "Nora O'Hehir"]
      and not tab.is_visible("Add a parent")
    tab.click("Unlink Nora O'Hehir")
    tab.click("Unlink them")
    tab.click("Add a parent")
    tab.type("Name", "Bríd Canny")
    tab.click("Add")
    expect tab.texts(parents) == ["Pat Tuohy", "Bríd Canny"]
  })
}

test "two people who are already in a tree can be linked from either end"
    with scenarios, test_tabs {
  play(() => {
    ann = genealogist("ann")
    id = enter_tuohys(ann).id
    _ = enter(ann, id, "Seán Tuohy", undated())
    (first, kind, second) = each(("tom", "child", "sean"), ("sean", "parent", "tom"))
    tab = ann.open_tab("/workroom/{id}")
    tab.type("Find a person", first)
    tab.press("enter")
    tab.click("Add a {kind}")
    tab.click("Someone in this tree")
    tab.click("Link")
    expect tab.is_visible("Choose whom to link.")
    tab.type("Find the {kind}", second)
    tab.press("enter")
    tab.click("Link")
    expect cards(tab).ends_with("Seán Tuohy b. 1934–1990")
  })
}

test "an open form doesn't bring back a death that a colleague has taken out"
    with scenarios, test_tabs {
  play(() => {
    (ann, bo) = (genealogist("ann"), genealogist("bo"))
    tuohys = enter_tuohys(ann)
    address = "/workroom/{tuohys.id}?person={tuohys.nora}"
    (tab, colleague) = (ann.open_tab(address), bo.open_tab(address))
    tab.click("Edit")
    tab.type("Townland or place", "Glendree")
    for button in ["Edit", "A death is recorded", "Save"] { colleague.click(button) }
    tab.click("Save")
    expect tab.is_visible("Cancel")  // The first press is stopped, to show what has changed.
    tab.click("Save")
    expect tab.is_visible("Glendree")
      and tab.is_visible("not recorded")
      and not tab.is_visible("Cancel")
  })
}

test "a new child's entry survives a look at who is already in the tree" with scenarios, test_tabs {
  play(() => {
    ann = genealogist("ann")
    tuohys = enter_tuohys(ann)
    tab = ann.open_tab("/workroom/{tuohys.id}?person={tuohys.pat}")
    tab.click("Add a child")
    tab.type("Notes for the team", "Left for Boston")
    tab.click("Someone in this tree")
    tab.click("Someone new")
    expect tab.value("Notes for the team") == "Left for Boston"
  })
}

// A click outside a dialog does just what Escape does.
test "no dialog loses what was typed to a stray key" with scenarios, test_tabs {
  play(() => {
    ann = genealogist("ann")
    tab = ann.open_tab("/workroom/{enter_tuohys(ann).id}")
    (buttons, field) = each(
      ("Workroom > New tree", "Introduction"),
      ("Edit the title and introduction", "Introduction"),
      ("Add a person", "Name"),
      ("Select Pat Tuohy > Edit", "Notes for the team"),
      ("Select Pat Tuohy > Add a child", "Source for the link"),
      ("Select Pat Tuohy > Add a parent > Someone in this tree", "Source for the link"),
    )

    for button in buttons.split_text(" > ") { tab.click(button) }
    tab.type(field, "Parish register")
    if tab.is_visible("Someone new") {
      for _ in 0..2 {
        tab.press_in(css("dialog [role=tab][aria-selected=true]"), "right")
      }
    }

    for _ in 0..2 { tab.press("escape") }
    expect tab.is_visible(field) and tab.value(field) == "Parish register"
    tab.click("Cancel")
    expect not tab.is_visible(field)
  })
}

test "Escape closes a dialog that's untouched, or whose typing is given up"
    with scenarios, test_tabs {
  play(() => {
    ann = genealogist("ann")
    tab = ann.open_tab("/workroom/{start_tree(ann)}")
    tab.click("Add a person")
    tab.type("Name", "Pat")
    tab.press("escape")
    tab.click("Discard it")
    tab.click("Add a person")
    expect tab.value("Name") == ""
    tab.press("escape")
    expect not tab.is_visible("Name")
  })
}
