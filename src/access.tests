import calls { Edit, ExportCall }
import server/access_test { Customer }
import server/scenarios { anonymous }
import server/two_worlds
import ./family { Birth, Death, Name, Person, PersonId }
import ./gallery
import ./helpers/families { born, born_between, dead, undated }
import ./helpers/gedcom_text { file_of }
import ./helpers/importing { import_tree, summary_of, tuohy_file, upload }
import ./helpers/staff { archivist, genealogist, invited, signed_in }
import ./helpers/stock_trees { Tuohys, enter_tuohys }
import ./helpers/workroom { as_it_stands, enter, release_now, start_tree }
import ./imports
import ./main { play }
import ./records { Relatives }
import ./releases
import ./team
import ./tree { Heading }
import ./trees

// This fails if a role can use an export that isn't for it. It finds each export by itself. The
// whole team works on the same trees, so nothing is kept apart between them.
test "each role is refused what isn't theirs to do" with scenarios {
  set_time_limit(5m)
  access_test.run(play, set_up_users, [:shared("/*")])
}

// The test above lets a route send anything. Each of the others plays a scene twice, changing
// only a secret, and fails if any route then sends an outsider something different.
test "only an archivist can tell what a colleague's email address is" with scenarios {
  set_time_limit(5m)
  two_worlds.run(play, worlds => {
    (admin, (bo, _)) = (signed_in("admin"), invited("bo"))
    _ = worlds.secretly_either(
      owner: admin,
      outsiders: [bo, anonymous()],
      () => admin.post_call(Server.team.invite("Ann", "ann@example.com", :genealogist)),
      () => admin.post_call(Server.team.invite("Ann", "amy@example.com", :genealogist)),
    )

    // The test can't make up a file for these two.
    _ = summary_of(bo, tuohy_file)
    _ = import_tree(bo, tuohy_file)
  })
}

// The secret son would narrow his mother's birth, add to her children, and leave a gap in any ids
// that were counted.
test "a visitor can't tell that a hidden person exists" with scenarios {
  set_time_limit(5m)
  two_worlds.run(play, worlds => {
    maeve = archivist()
    tuohys = enter_tuohys(maeve)
    son = Person { ..born_between(1945, 1948), name: "Oisín Tuohy" }
    adding = Server.records.add_person(tuohys.id, Relatives { parents: [tuohys.nora] }, son)
    _ = worlds.secretly(owner: maeve, outsiders: [anonymous()], () => maeve.post_call(adding))
    _ = enter(maeve, tuohys.id, "Kit Tuohy", dead(undated()), [tuohys.nora])
    release_now(maeve, tuohys.id)
    expect anonymous().send(Server.gallery.search("tuohy")).total == 3
  })
}

// Born in 1930, the hidden son makes his undated mother over a hundred, and narrows his father.
test "a visitor can't tell when a hidden person was born" with scenarios {
  set_time_limit(5m)
  two_worlds.run(play, worlds => {
    maeve = archivist()
    id = start_tree(maeve)
    parents = [
      enter(maeve, id, "Pat Tuohy", dead(undated())),
      enter(maeve, id, "Nora Tuohy", undated()),
    ]
    _ = worlds.secretly_either(
      owner: maeve,
      outsiders: [anonymous()],
      () => maeve.post_call(Server.records.add_person(id, Relatives { parents }, born(1930))),
      () => maeve.post_call(Server.records.add_person(id, Relatives { parents }, born(1990))),
    )
    release_now(maeve, id)
    expect anonymous().send(Server.gallery.search("tuohy")).total == 1
  })
}

test "a visitor can't tell that a tree of the living has been released" with scenarios {
  set_time_limit(5m)
  two_worlds.run(play, worlds => {
    maeve = archivist()
    release_now(maeve, enter_tuohys(maeve).id)
    id = start_tree(maeve, "The Cannys")
    _ = enter(maeve, id, "Aoife Canny", born(1990))
    releasing = Server.releases.release(as_it_stands(maeve, id))
    _ = worlds.secretly(owner: maeve, outsiders: [anonymous()], () => maeve.post_call(releasing))
    expect anonymous().send(Server.gallery.families()).size == 1
  })
}

test "a visitor can't tell what has been entered since a release" with scenarios {
  set_time_limit(5m)
  two_worlds.run(play, worlds => {
    maeve = archivist()
    tuohys = enter_tuohys(maeve)
    release_now(maeve, tuohys.id)
    kit = Person { ..born(1910), name: "Kit Tuohy" }
    adding = Server.records.add_person(tuohys.id, Relatives { parents: [tuohys.nora] }, kit)
    _ = worlds.secretly(owner: maeve, outsiders: [anonymous()], () => maeve.post_call(adding))
    expect anonymous().send(Server.gallery.search("tuohy")).total == 2
  })
}

test "a visitor can't tell what a name or a place has been corrected to" with scenarios {
  set_time_limit(5m)
  two_worlds.run(play, worlds => {
    maeve = archivist()
    tuohys = enter_tuohys(maeve)
    release_now(maeve, tuohys.id)
    _ = worlds.secretly_either(
      owner: maeve,
      outsiders: [anonymous()],
      () => maeve.post_call(correcting_tom(tuohys, "Thomas Tuohy", "Ennis")),
      () => maeve.post_call(correcting_tom(tuohys, "Aoife Tuohy", "Ayle")),
    )
    expect anonymous().send(Server.gallery.search("tuohy")).total == 1
  })
}

fn correcting_tom(tuohys: Tuohys, name: Str, place: Str) -> ExportCall<Person> {
  tom = Person { ..born(1920), name: "Tom Tuohy" }
  Server.records.edit_person(tuohys.id, tuohys.tom, Edit.of(tom, Person { ..tom, name, place }))
}

test "a visitor can't tell what second name has been entered since a release" with scenarios {
  set_time_limit(5m)
  two_worlds.run(play, worlds => {
    maeve = archivist()
    id = start_tree(maeve)
    was = Person { ..born(1871), name: "Mary Tuohy", second_name: "Mary O'Brien" }
    mary = enter(maeve, id, was.name, was)
    release_now(maeve, id)
    _ = worlds.secretly_either(
      owner: maeve,
      outsiders: [anonymous()],
      () => maeve.post_call(calling(id, mary, was, "Molly Canny")),
      () => maeve.post_call(calling(id, mary, was, "Aoife Hehir")),
    )
    expect anonymous().send(Server.gallery.search("tuohy")).total == 1
  })
}

fn calling(tree_id: Str, id: PersonId, was: Person, second_name: Name) -> ExportCall<Person> {
  Server.records.edit_person(tree_id, id, Edit.of(was, Person { ..was, second_name }))
}

test "a visitor can't read the sources or the notes of a public person" with scenarios {
  set_time_limit(5m)
  two_worlds.run(play, worlds => {
    maeve = archivist()
    tuohys = enter_tuohys(maeve)
    _ = worlds.secretly_either(
      owner: maeve,
      outsiders: [anonymous()],
      () => maeve.post_call(adding_as_told_by("Úna", tuohys)),
      () => maeve.post_call(adding_as_told_by("Aoife", tuohys)),
    )
    release_now(maeve, tuohys.id)
    expect anonymous().send(Server.gallery.search("kit")).total == 1
  })
}

fn adding_as_told_by(source: Str, tuohys: Tuohys) -> ExportCall<PersonId> {
  kit = Person { name: "Kit", birth: Birth { source }, death: Death { source }, notes: source }
  Server.records.add_person(tuohys.id, Relatives { parents: [tuohys.nora], source }, kit)
}

// Pat's line differs, but he's the first person in both files, since the worlds share one series of
// random ids.
test "a visitor can't tell that an imported file had a hidden person" with scenarios {
  set_time_limit(5m)
  two_worlds.run(play, worlds => {
    maeve = archivist()
    (pat, una) = ("0 @P@ INDI|1 NAME Pat|1 DEAT Y", "0 @U@ INDI|1 NAME Úna|1 BIRT|2 DATE 1950")
    _ = worlds.secretly_either(
      owner: maeve,
      outsiders: [anonymous()],
      () => maeve.post_call(importing("0 FAM|1 HUSB @P@|1 CHIL @U@|{pat}|{una}")),
      () => maeve.post_call(importing(pat)),
    )
    id = maeve.send(Server.trees.list())[0].id
    release_now(maeve, id)
    expect anonymous().send(Server.gallery.download(id)).count(" INDI\n") == 1
  })
}

fn importing(records: Str) -> ExportCall<Text> {
  Server.imports.confirm(upload(file_of(records)), Heading { title: "The Tuohys" })
}

// List what a lower role may use after `except`, so that a route that's added later is refused too.
const only_for_admins = """
  /_calls/team/* except /_calls/team/list /_calls/team/invite /_calls/team/withdraw
  /_calls/team/set_disabled
  """

const only_for_the_team = """
  /_calls/* except /_calls/account/me /_calls/account/join /_calls/account/sign_in /_calls/reset/*
  /_calls/session /_calls/sign_out /_calls/gallery/*
  """

// This is called for each of two users, on one server. If the test can't make an export work, it
// prints a line to add here, and a release waits for that.
fn set_up_users(name: Str) -> Customer {
  (member, signed_out, admin) = (genealogist(name), genealogist("old-{name}"), signed_in("admin"))
  expect signed_out.post("/_calls/sign_out", "").status() == 204
  (keeper, _) = invited("archivist-{name}", :archivist)
  (leaver, leaver_id) = invited("left-{name}", :archivist)
  admin.send(Server.team.set_disabled(leaver_id, true))
  release_now(keeper, enter_tuohys(member).id)
  _ = member.send(Server.gallery.search("tuohy"))
  _ = summary_of(member, tuohy_file)
  _ = import_tree(member, tuohy_file)
  Customer {
    people: [member],
    staff: [admin, copy keeper],
    staff_only: ["/_calls/team/*", "/_calls/samples/*", "/_calls/releases/*"],
    refused: [
      (signed_out, only_for_the_team),
      (leaver, only_for_the_team),
      (keeper, only_for_admins),
    ],
  }
}
