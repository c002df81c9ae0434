import tasks
import test_tabs { css }
import server/backend
import server/saved_state
import server/scenarios { TestClient, anonymous }
import ./family { Family, Link, Person }
import ./gallery
import ./helpers/families { born, family_of, mary_molly, undated, without_ids }
import ./helpers/importing { import_tree, summary_of }
import ./helpers/staff { archivist, genealogist }
import ./helpers/stock_trees { enter_tuohys }
import ./helpers/workroom { enter, entry_of, release_now, start_tree }
import ./main { play }
import ./records { Relatives }
import ./samples
import ./workbench

test "a tree that one genealogist starts is listed for the others" with scenarios, test_tabs {
  play(() => {
    tab = genealogist("ann").open_tab("/workroom")
    expect tab.is_visible("No trees yet")
    tab.click("New tree")
    tab.type("Title", " ")
    tab.click("Start the tree")
    expect tab.is_visible("Enter a title of up to 80 characters.")
    tab.type("Title", "The Tuohys")
    tab.click("Start the tree")
    expect tab.is_visible("Nobody is in this tree yet")
    expect genealogist("bo").open_tab("/workroom").texts(css("tbody a")) == ["The Tuohys"]
  })
}

test "a visitor can't list or start trees" with scenarios {
  play(() => {
    expect anonymous().send(Server.trees.list()) fails e and e.kind is :signed_out
    starting = Server.trees.start(Heading { title: "Mine" })
    expect anonymous().send(starting) fails e and e.kind is :signed_out
  })
}

test "a tree is renamed, and its history says so" with scenarios, test_tabs {
  play(() => {
    ann = genealogist("ann")
    tab = ann.open_tab("/workroom/{start_tree(ann)}?tab=history")
    tab.click("Edit the title and introduction")
    tab.type("Title", "The Tooheys")
    tab.click("Save")
    expect tab.texts(css("h1")) == ["The Tooheys"]
    expect tab.texts(css(".events p"))
      == ["Edited the title, district or introduction", "Started the tree"]
  })
}

test "the history's second page starts where its first ends" with scenarios, test_tabs {
  play(() => {
    ann = genealogist("ann")
    id = start_tree(ann)
    for number in 1..=51 { _ = enter(ann, id, "Mary {number}", undated()) }
    tab = ann.open_tab("/workroom/{id}?tab=history")
    expect tab.texts(css(".events p")).last() == "Added Mary 2"
    tab.click("Older")
    expect tab.texts(css(".events p")) == ["Added Mary 1", "Started the tree"]
  })
}

// A request's memory has a limit, and the number of trees has none. Here, there's only room for
// a quarter of the people's names.
test "a query that goes through every tree never holds them all" {
  set_time_limit(120s)
  (tree_count, people_count, name) = (200, 20, "𝔫".repeat(80))
  person = Person { ..born(1850), name, second_name: name, place: name }
  kin = family_of(List.filled(people_count, person), [])
  (now, user) = (Clock.now(), backend.fake_user("ann"))
  var db = State {}
  for number in 0..tree_count {
    tx = saved_state.fake_tx("ann", now)
    db.save_tree(tx, "{number}", Tree { heading: Heading { title: "Tuohys" }, kin }, "Started")
    db.release(tx, "{number}")
  }

  room = tasks.Limits { memory: tree_count * people_count * 3 * name.size / 4 }
  query = each("workroom", "front page", "search")
  counted = tasks.isolated(limits: room, () => match query {
    "workroom" => list(user, db, now).sum(it => it.people_count)
    "front page" => gallery.families(db, now).sum(it => it.people_count)
    else => gallery.search(db, now, name.first_chars(1)).total
  })

  expect counted == tree_count * people_count
}

// ## Downloads

// A tree's records, as the team's screens get them. People are in order of name.
fn records_of(member: TestClient, tree_id: Str) -> Family {
  var kin = Family {}
  for figure in member.send(Server.workbench.open(tree_id)).chart.figures
      .sorted_by(it => it.name[..]) {
    entry = entry_of(member, tree_id, figure.id)
    kin.people[entry.id] = entry.person
    kin.links.append(entry.links.filter(link => link.child == entry.id))
  }

  kin
}

fn expect_to_come_back(member: TestClient, tree_id: Str) {
  file = member.send(Server.trees.download(tree_id))
  expect summary_of(member, file).warnings.is_empty()
  again = import_tree(member, file)
  expect without_ids(records_of(member, again)) == without_ids(records_of(member, tree_id))
}

test "each sample is downloaded and imported again with the same records" with scenarios {
  set_time_limit(2m)
  play(() => {
    ann = genealogist("ann")
    archivist().send(Server.samples.load())
    listed = ann.send(Server.trees.list()).sorted_by(it => it.title[..])
    for sample in listed { expect_to_come_back(ann, sample.id) }
    files = listed.map(it => ann.send(Server.trees.download(it.id)))
    expect files.map(file => summary_of(ann, file).contradiction_count) == [2, 0, 0]
    expect files[1].contains("1 NAME Tadhg /Ó Súilleabháin/\n")
    expect files[2].contains("1 NAME Ellen /Hehir/\n1 DEAT\n") and files[2].contains("Úna")
  })
}

test "Mary/Molly comes back with her notes and each link's source" with scenarios {
  play(() => {
    ann = genealogist("ann")
    id = start_tree(ann)
    child = ann.send(Server.records.add_person(id, Relatives {}, mary_molly()))
    for (name, source) in [("Pat", "Baptism"), ("Nora", "Will")] {
      parent = enter(ann, id, name, undated())
      ann.send(Server.records.add_link(id, Link { parent, child, source }))
    }

    expect_to_come_back(ann, id)
  })
}

test "the team's button gives the current records, and a visitor is refused them"
    with scenarios, test_tabs {
  play(() => {
    ann = genealogist("ann")
    id = enter_tuohys(ann).id
    release_now(archivist(), id)
    _ = enter(ann, id, "Kit Tuohy", undated())
    tab = ann.open_tab("/workroom/{id}")
    tab.click("Download GEDCOM, including the living")
    [file] = tab.downloads() else panic("there's one")
    expect file.name == "The Tuohys.ged" and summary_of(ann, file.body).people_count == 5
    for asked in [id, "no-such-tree"] {
      expect anonymous().send(Server.trees.download(asked)) fails e and e.kind is :signed_out
    }
  })
}
