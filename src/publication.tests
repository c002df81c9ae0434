import calls { Edit, Seen }
import test_tabs { css }
import server/scenarios { anonymous, kill, start, wait }
import ./family { Person }
import ./gallery
import ./helpers/families { born, dead, undated }
import ./helpers/screens { cards }
import ./helpers/staff { archivist, genealogist }
import ./helpers/stock_trees { Tuohys, enter_tuohys }
import ./helpers/workroom { amend, enter, entry_of, release_now, start_tree }
import ./main { play }
import ./records
import ./tree { Heading }
import ./trees

test "an archivist previews a tree, releases it, withdraws it and deletes it"
    with scenarios, test_tabs {
  play(() => {
    maeve = archivist()
    tab = maeve.open_tab("/workroom/{enter_tuohys(maeve).id}?tab=release")
    expect tab.texts(css(".newly-public button")) == ["Tom Tuohy", "Nora O'Hehir", "Pat Tuohy"]
    tab.click("Preview as a visitor")
    previewed = cards(tab)
    tab.click("Back to the tree")
    tab.click("Release to the public")
    expect tab.is_visible("Visitors can see 3 people") and tab.texts(css(".stage")) == ["Released"]
    tab.click("Open the public page")
    expect cards(tab) == previewed and tab.count(css(".person")) == 3

    tab.back()
    tab.click("Withdraw")
    expect tab.texts(css(".stage")) == ["Not released"]
    tab.click("Delete this tree")
    tab.click("Delete it")
    expect tab.is_visible("No trees yet")
  })
}

test "an entry that's made while the archivist is looking stops their first press"
    with scenarios, test_tabs {
  play(() => {
    (ann, maeve) = (genealogist("ann"), archivist())
    id = enter_tuohys(ann).id
    release_now(maeve, id)
    _ = enter(ann, id, "Kit Tuohy", born(1910))
    tab = maeve.open_tab("/workroom/{id}?tab=release")
    _ = enter(ann, id, "Aoife Tuohy", dead(born(1990)))
    wait(15s)
    tab.click("Release to the public")
    expect tab.has_text(css("body"), "has changed since")
    expect tab.texts(css(".newly-public button")) == ["Aoife Tuohy", "Kit Tuohy"]
    expect tab.is_visible("Visitors can see 3 people")
    tab.click("Release to the public")
    expect tab.is_visible("Visitors can see 5 people")
  })
}

test "a place that's edited after the preview is put before the archivist"
    with scenarios, test_tabs {
  play(() => {
    (ann, maeve) = (genealogist("ann"), archivist())
    tuohys = enter_tuohys(ann)
    release_now(maeve, tuohys.id)
    _ = enter(ann, tuohys.id, "Kit Tuohy", born(1910))
    tab = maeve.open_tab("/workroom/{tuohys.id}/preview")
    amend(ann, tuohys.id, tuohys.tom, tom => { tom.place = "With Úna, in Ennis" })
    tab.click("Back to the tree")
    expect tab.has_text(css("[role=tabpanel]"), "With Úna, in Ennis")
    expect tab.texts(css(".altered button")) == ["Tom Tuohy"]
    expect tab.texts(css(".newly-public button")) == ["Kit Tuohy"]
    expect tab.count(css("blockquote")) == 0
  })
}

type TextField = title | district | introduction | name | second_name | place | source | notes

test "whatever is typed, the Release tab has it exactly if visitors then get it"
    with scenarios, test_tabs {
  play(() => {
    maeve = archivist()
    Tuohys { id, pat, .. } = enter_tuohys(maeve)
    release_now(maeve, id)
    (was, typed) = (Heading { title: "The Tuohys" }, "Aoife")
    var heading = copy was
    match each(TextField.all) {
      :title => heading.title = typed
      :district => heading.district = typed
      :introduction => heading.introduction = typed
      :name => amend(maeve, id, pat, it => { it.name = typed })
      :second_name => amend(maeve, id, pat, it => { it.second_name = typed })
      :place => amend(maeve, id, pat, it => { it.place = typed })
      :source => amend(maeve, id, pat, it => { it.birth.source = typed })
      :notes => amend(maeve, id, pat, it => { it.notes = typed })
    }

    _ = maeve.send(Server.trees.describe(id, Edit.of(was, heading)))
    tab = maeve.open_tab("/workroom/{id}?tab=release")
    was_seen = tab.has_text(css("[role=tabpanel]"), typed)
    tab.click("Release to the public")
    expect was_seen == anonymous().post_call(Server.gallery.family(id)).contains(typed)
  })
}

// Returns whom visitors see once this many more years have passed.
fn shown_after(years: Int, tree_id: Str) -> List<Figure> {
  kill()
  wait(24h * 366 * years)
  start([])
  anonymous().send(Server.gallery.family(tree_id)).chart.figures
}

test "the Release tab lists those who may appear later, eldest first" with scenarios, test_tabs {
  play(() => {
    maeve = archivist()
    id = start_tree(maeve)
    _ = enter(maeve, id, "Tom", born(1950))
    _ = enter(maeve, id, "Nora", Person { ..born(1927), second_name: "Noreen", place: "With Úna" })
    _ = enter(maeve, id, "Ann", born(1900))
    tab = maeve.open_tab("/workroom/{id}?tab=release")
    expect tab.texts(css(".newly-public button")) == ["Ann"]
    expect tab.texts(css(".kept-hidden button")) == ["Nora", "Tom"]
    expect tab.texts(css(".kept-hidden small")) == ["also Noreen", "b. 1927 · With Úna", "b. 1950"]
    expect tab.is_visible("2 people are hidden for now, but may appear later")
    tab.click("Release to the public")
    expect tab.texts(css(".kept-hidden button")) == ["Nora", "Tom"]
    tab.close()
    expect shown_after(0, id).map(figure => copy figure.name) == ["Ann"]
    expect shown_after(1, id).map(figure => copy figure.name) == ["Ann", "Nora"]
  })
}

test "whatever visitors see a century on was listed for one of the releases"
    with scenarios, test_tabs {
  set_time_limit(120s)
  play(() => {
    maeve = archivist()
    id = start_tree(maeve)
    facts = each(born(1900), born(1927), born(2027), dead(born(1990)))
    kit = enter(maeve, id, "Kit", Person { ..facts, place: "Ayle" })
    for number in 1..=60 { _ = enter(maeve, id, "Mary {number}.", born(1990)) }
    tab = maeve.open_tab("/workroom/{id}?tab=release")
    var listed = tab.screen()
    tab.click("Release to the public")
    amend(maeve, id, kit, it => {
      (it.name, it.place) = each(("Kitty", "Ayle"), ("Kit", "Ennis"))
    })

    tab.reload()
    expect tab.count(css(".kept-hidden li")) >= 60
    listed.add(tab.screen())
    tab.click("Release to the public")
    tab.close()
    shown = shown_after(101, id)
    expect shown.size == 61
    for figure in shown {
      expect listed.contains(figure.name) and listed.contains(figure.place)
    }
  })
}

test "the Release tab counts who is off show, and lists what a release would bring back"
    with scenarios, test_tabs {
  play(() => {
    maeve = archivist()
    id = start_tree(maeve)
    una = enter(maeve, id, "Úna Tuohy", dead(born(1985), 1990))
    pat = enter(maeve, id, "Pat", born(1850))
    _ = enter(maeve, id, "Con", undated(), [pat])
    sean = enter(maeve, id, "Seán", Person { ..born(1902), place: "Ennis" })
    release_now(maeve, id)
    amend(maeve, id, una, it => { it.birth = born(1905).birth })
    tab = maeve.open_tab("/workroom/{id}?tab=release")
    expect tab.is_visible("1 released person is off show for an edit of their own.")

    amend(maeve, id, pat, it => { it.name = "Patrick" })
    amend(maeve, id, sean, it => { it.place = "Ayle" })
    renaming = Edit.of(Heading { title: "The Tuohys" }, Heading { title: "The Tooheys" })
    _ = maeve.send(Server.trees.describe(id, renaming))
    tab.reload()
    expect tab.is_visible("2 released people are off show for an edit of their own.")
    expect tab.texts(css(".newly-public button")) == ["Con", "Úna Tuohy", "Patrick"]
    expect tab.texts(css(".altered small")) == ["b. 1902 · Ayle"]
    expect tab.texts(css("blockquote strong")) == ["The Tooheys"]
    tab.click("Release to the public")
    expect tab.is_visible("Visitors can see 4 people") and tab.count(css(".off-show")) == 0
  })
}

test "only those count as off show whom their own edit took from visitors" with scenarios {
  play(() => {
    maeve = archivist()
    id = start_tree(maeve)
    pat = enter(maeve, id, "Pat", born(1850))
    con = enter(maeve, id, "Con", undated(), [pat])
    aoife = enter(maeve, id, "Aoife", born(1990))
    release_now(maeve, id)
    off_show = match each(0..5) {
      0 => {
        amend(maeve, id, aoife, it => { it.name = "Eva" })
        0
      }
      1 => {
        amend(maeve, id, pat, it => { it.birth = born(1851).birth })
        0
      }
      2 => {
        amend(maeve, id, pat, it => { it.birth = born(1950).birth })
        1
      }
      3 => {
        amend(maeve, id, con, it => { it.birth = born(1880).birth })
        amend(maeve, id, pat, it => { it.name = "Patrick" })
        1
      }
      else => {
        entry = entry_of(maeve, id, pat)
        maeve.send(Server.records.remove_person(id, Seen.of(entry)))
        1
      }
    }

    expect maeve.send(Server.publication.status(id)).last_release?.off_show_count == off_show
  })
}

test "a tree's forms warn that a change may take something off show, just while it's released"
    with scenarios, test_tabs {
  play(() => {
    maeve = archivist()
    Tuohys { id, pat, .. } = enter_tuohys(maeve)
    stage = each(Stage.all)
    if stage is not :unreleased { release_now(maeve, id) }
    if stage is :changed_since_release { _ = enter(maeve, id, "Kit Tuohy", born(1910)) }
    for (person, button) in [("?person={pat}", "Edit"), ("", "Edit the title and introduction")] {
      tab = maeve.open_tab("/workroom/{id}{person}")
      tab.click(button)
      expect tab.is_visible("Save")
      expect tab.has_text(css("dialog"), "may take something off show") == (stage != :unreleased)
    }
  })
}

test "the preview gives the reason that a tree can't be released, and draws nobody"
    with scenarios, test_tabs {
  play(() => {
    maeve = archivist()
    id = start_tree(maeve)
    pat = enter(maeve, id, "Pat Tuohy", dead(born(1800), 1870))
    kit = enter(maeve, id, "Kit Tuohy", born(1805), [pat])
    tab = maeve.open_tab("/workroom/{id}/preview")
    expect tab.is_visible("This tree can't be released while its records contradict each other.")
    expect tab.count(css(".person")) == 0 and not tab.screen().contains("visitors would see")
    amend(maeve, id, kit, it => { it.birth = born(1825).birth })
    tab.reload()
    expect cards(tab) == "Pat Tuohy b. 1800 d. 1870 Kit Tuohy b. 1825"
  })
}

test "the preview says or draws just what then comes of a release" with scenarios, test_tabs {
  play(() => {
    maeve = archivist()
    id = start_tree(maeve)
    var line = List<PersonId>()
    for year in each(List<Year>(), [1990], [1990, 1995], [1800, 1805], [1900, 1930]) {
      line = [enter(maeve, id, "Born {year}", born(year), line)]
    }

    tab = maeve.open_tab("/workroom/{id}/preview")
    (said, drawn) = (tab.texts(css("main .empty")), cards(tab))
    _ = release_now(maeve, id) catch refusal {
      expect said == [refusal.message] and drawn == ""
      return
    }

    tab.visit("/families/{id}")
    expect drawn == cards(tab)
    expect said.any(it => it.starts_with("Nobody is safe to show")) == (drawn == "")
  })
}

test "the page offers no decision that the server would refuse" with scenarios, test_tabs {
  play(() => {
    (ann, maeve) = (genealogist("ann"), archivist())
    tuohys = enter_tuohys(ann)
    tab = ann.open_tab("/workroom/{tuohys.id}?tab=release")
    expect tab.is_visible("Only an archivist can release it.")
      and not tab.is_visible("Delete this tree")
    release_now(maeve, tuohys.id)
    wait(15s)
    expect tab.is_visible("Open the public page") and not tab.is_visible("Withdraw")

    _ = enter(ann, tuohys.id, "Kit Tuohy", born(1881), [tuohys.pat])
    desk = maeve.open_tab("/workroom/{tuohys.id}?tab=release")
    expect desk.is_visible("Not ready to release") and not desk.is_visible("Release to the public")
  })
}
