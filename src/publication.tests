import calls { Edit }
import test_tabs { css }
import server/scenarios { anonymous, wait }
import ./account { joined }
import ./family { born, dead }
import ./gallery
import ./main { play }
import ./records { amend, enter }
import ./releases { archivist, release_now }
import ./tree { Heading }
import ./trees { start_tree }
import ./workbench { Tuohys, cards, enter_tuohys }

test "an archivist previews a tree, releases it, withdraws it and deletes it"
    with scenarios, test_tabs {
  play(() => {
    maeve = archivist()
    tab = maeve.open_tab("/workroom/{enter_tuohys(maeve).id}?tab=release")
    expect tab.texts(css(".newly-public button")) == ["Tom Tuohy", "Nora O'Hehir", "Pat Tuohy"]
    tab.click("Preview as a visitor")
    previewed = cards(tab)
    tab.click("Back to the tree")
    tab.click("Release to the public")
    expect tab.is_visible("Visitors can see 3 people") and tab.texts(css(".stage")) == ["Released"]
    tab.click("Open the public page")
    expect cards(tab) == previewed and tab.count(css(".person")) == 3

    tab.back()
    tab.click("Withdraw")
    expect tab.texts(css(".stage")) == ["Not released"]
    tab.click("Delete this tree")
    tab.click("Delete it")
    expect tab.is_visible("No trees yet")
  })
}

test "an entry that's made while the archivist is looking stops their first press"
    with scenarios, test_tabs {
  play(() => {
    (ann, maeve) = (joined("ann"), archivist())
    id = enter_tuohys(ann).id
    release_now(maeve, id)
    _ = enter(ann, id, "Kit Tuohy", born(1910))
    tab = maeve.open_tab("/workroom/{id}?tab=release")
    _ = enter(ann, id, "Aoife Tuohy", dead(born(1990)))
    wait(15s)
    tab.click("Release to the public")
    expect tab.has_text(css("body"), "has changed since")
    expect tab.texts(css(".newly-public button")) == ["Aoife Tuohy", "Kit Tuohy"]
    expect tab.is_visible("Visitors can see 3 people")
    tab.click("Release to the public")
    expect tab.is_visible("Visitors can see 5 people")
  })
}

test "a place that's edited after the preview is put before the archivist"
    with scenarios, test_tabs {
  play(() => {
    (ann, maeve) = (joined("ann"), archivist())
    tuohys = enter_tuohys(ann)
    release_now(maeve, tuohys.id)
    _ = enter(ann, tuohys.id, "Kit Tuohy", born(1910))
    tab = maeve.open_tab("/workroom/{tuohys.id}/preview")
    amend(ann, tuohys.id, tuohys.tom, tom => { tom.place = "With Úna, in Ennis" })
    tab.click("Back to the tree")
    expect tab.has_text(css("[role=tabpanel]"), "With Úna, in Ennis")
    expect tab.texts(css(".altered button")) == ["Tom Tuohy"]
    expect tab.texts(css(".newly-public button")) == ["Kit Tuohy"]
    expect tab.count(css("blockquote")) == 0
  })
}

type TextField = title | district | introduction | name | place | source | notes

test "whatever is typed, the Release tab has it exactly if visitors then get it"
    with scenarios, test_tabs {
  play(() => {
    maeve = archivist()
    Tuohys { id, pat, .. } = enter_tuohys(maeve)
    release_now(maeve, id)
    (was, typed) = (Heading { title: "The Tuohys" }, "Aoife")
    var heading = copy was
    match each(TextField.all) {
      :title => heading.title = typed
      :district => heading.district = typed
      :introduction => heading.introduction = typed
      :name => amend(maeve, id, pat, it => { it.name = typed })
      :place => amend(maeve, id, pat, it => { it.place = typed })
      :source => amend(maeve, id, pat, it => { it.birth.source = typed })
      :notes => amend(maeve, id, pat, it => { it.notes = typed })
    }

    _ = maeve.send(Server.trees.describe(id, Edit.of(was, heading)))
    tab = maeve.open_tab("/workroom/{id}?tab=release")
    was_seen = tab.has_text(css("[role=tabpanel]"), typed)
    tab.click("Release to the public")
    expect was_seen == anonymous().post_call(Server.gallery.family(id)).contains(typed)
  })
}

test "a tree's forms warn that a change may take something off show, just while it's released"
    with scenarios, test_tabs {
  play(() => {
    maeve = archivist()
    Tuohys { id, pat, .. } = enter_tuohys(maeve)
    stage = each(Stage.all)
    if stage is not :unreleased { release_now(maeve, id) }
    if stage is :changed_since_release { _ = enter(maeve, id, "Kit Tuohy", born(1910)) }
    for (person, button) in [("?person={pat}", "Edit"), ("", "Edit the title and introduction")] {
      tab = maeve.open_tab("/workroom/{id}{person}")
      tab.click(button)
      expect tab.is_visible("Save")
      expect tab.has_text(css("dialog"), "may take something off show") == (stage != :unreleased)
    }
  })
}

test "the page offers no decision that the server would refuse" with scenarios, test_tabs {
  play(() => {
    (ann, maeve) = (joined("ann"), archivist())
    tuohys = enter_tuohys(ann)
    tab = ann.open_tab("/workroom/{tuohys.id}?tab=release")
    expect tab.is_visible("Only an archivist can release it.")
      and not tab.is_visible("Delete this tree")
    release_now(maeve, tuohys.id)
    wait(15s)
    expect tab.is_visible("Open the public page") and not tab.is_visible("Withdraw")

    _ = enter(ann, tuohys.id, "Kit Tuohy", born(1881), [tuohys.pat])
    desk = maeve.open_tab("/workroom/{tuohys.id}?tab=release")
    expect desk.is_visible("Not ready to release") and not desk.is_visible("Release to the public")
  })
}

test "the workroom lists each tree's counts and stage" with scenarios, test_tabs {
  play(() => {
    maeve = archivist()
    tuohys = enter_tuohys(maeve)
    release_now(maeve, tuohys.id)
    _ = enter(maeve, tuohys.id, "Kit Tuohy", born(1881), [tuohys.pat])
    cells = maeve.open_tab("/workroom").texts(css("tbody td")).filter(cell => not cell.is_empty())
    expect cells == ["The Tuohys", "5", "2", "1 contradiction", "Changed since release"]
  })
}

test "the workroom's search finds the words that its cells show" with scenarios, test_tabs {
  play(() => {
    maeve = archivist()
    release_now(maeve, enter_tuohys(maeve).id)
    _ = enter(maeve, start_tree(maeve, "The Cannys"), "Peg Canny", dead(born(1900), 1890))
    tab = maeve.open_tab("/workroom")
    tab.type("Search", each("contradiction", "not released"))
    wait(1s)
    expect tab.texts(css("tbody a")) == ["The Cannys"]
  })
}
