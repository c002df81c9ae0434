// The trees that scenes in several files start from.
import server/scenarios { TestClient }
import ../family { PersonId, Year }
import ../samples
import ../trees
import ./families { born, born_between, dead, undated }
import ./workroom { enter, release_now, start_tree }

pub data Tuohys { id: Text, pat: PersonId, nora: PersonId, tom: PersonId, una: PersonId }

// Pat and Nora had Tom and Úna. Only Úna may be living, and only her birth puts Nora's after 1869.
pub fn enter_tuohys(member: TestClient) -> Tuohys {
  id = start_tree(member)
  pat = enter(member, id, "Pat Tuohy", dead(born_between(1880, 1885), 1950))
  nora = enter(member, id, "Nora O'Hehir", dead(undated()))
  tom = enter(member, id, "Tom Tuohy", born(1920), [pat, nora])
  una = enter(member, id, "Úna Tuohy", born(1940), [pat, nora])
  Tuohys { id, pat, nora, tom, una }
}

pub fn release_tuohys(maeve: TestClient) -> Tuohys {
  tuohys = enter_tuohys(maeve)
  release_now(maeve, tuohys.id)
  tuohys
}

pub const ways_to_write_sean = ["O'Brien, Sean", `"Sean O'Brien"`, "sean obrien."]

pub fn release_sean(maeve: TestClient) -> Text {
  id = start_tree(maeve, "The O'Sullivans of Beara")
  for name in ["Seán O'Brien", "Seán Tuohy"] { _ = enter(maeve, id, name, born(1902)) }
  release_now(maeve, id)
  id
}

pub fn release_three_surnames(maeve: TestClient) -> Text {
  id = start_tree(maeve)
  for index, name in ["Máire de Búrca", "Nóra Mhic Lochlainn", "Seán mac Diarmada"] {
    _ = enter(maeve, id, name, born(Year(1850 + index)))
  }

  release_now(maeve, id)
  id
}

// Loads the samples, and returns the id of the one with this title.
pub fn load_sample(maeve: TestClient, title: Str) -> Text {
  maeve.send(Server.samples.load())
  maeve.send(Server.trees.list()).filter(it => it.title == title)[0].id
}
