import tasks
import server/scenarios
import ./helpers/families { born, undated }
import ./helpers/staff { archivist, genealogist }
import ./helpers/stock_trees { enter_tuohys }
import ./helpers/workroom { as_it_stands, enter, release_now, start_tree }
import ./main { play }
import ./records { Relatives }
import ./trees

test "a genealogist can't release, withdraw or delete a tree" with scenarios {
  play(() => {
    ann = genealogist("ann")
    id = enter_tuohys(ann).id
    expect release_now(ann, id) fails e and e.kind is :forbidden
    expect ann.send(Server.releases.delete_tree(as_it_stands(ann, id))) fails e
      and e.kind is :forbidden
    release_now(archivist(), id)
    expect ann.send(Server.releases.withdraw(id)) fails e and e.kind is :forbidden
  })
}

test "a tree that's empty or contradicts itself isn't released" with scenarios {
  play(() => {
    maeve = archivist()
    id = start_tree(maeve)
    expect release_now(maeve, id) fails e and e.message.starts_with("Nobody is in this tree")
    _ = enter(maeve, id, "Tom", born(1860), [enter(maeve, id, "Pat", born(1850))])
    expect release_now(maeve, id) fails e and e.message.contains("records contradict each other")
  })
}

test "a screen that's behind can't release or delete a tree, or undo a withdrawal" with scenarios {
  play(() => {
    (ann, maeve) = (genealogist("ann"), archivist())
    id = enter_tuohys(ann).id
    release_now(maeve, id)
    seen = as_it_stands(maeve, id)
    if each(true, false) {
      _ = enter(ann, id, "Kit", undated())
    } else {
      maeve.send(Server.releases.withdraw(id))
    }

    expect maeve.send(Server.releases.release(seen)) fails e and e.message == has_changed
    expect maeve.send(Server.releases.delete_tree(seen)) fails e and e.message == has_changed
  })
}

test "a release that races with a new entry comes before it, or is refused" with scenarios {
  play(() => {
    (ann, maeve) = (genealogist("ann"), archivist())
    id = enter_tuohys(ann).id
    releasing = Server.releases.release(as_it_stands(maeve, id))
    adding = Server.records.add_person(id, Relatives {}, undated())
    simulate(only: [], () => {
      replies = tasks.map_index(2, i => if i == 0 {
        maeve.post_call(releasing)
      } else {
        ann.post_call(adding)
      })

      events = ann.send(Server.trees.history(id, none)).items
      expect events[0].summary == "Added Someone"
      expect (events[1].summary == "Released the tree") == (replies[0].status() == 200)
    })
  })
}

test "a tree is withdrawn before it's deleted, and takes only its own history" with scenarios {
  play(() => {
    maeve = archivist()
    (id, other) = (enter_tuohys(maeve).id, start_tree(maeve))
    release_now(maeve, id)
    expect maeve.send(Server.releases.delete_tree(as_it_stands(maeve, id))) fails e
      and e.message == "Withdraw this tree before you delete it."
    maeve.send(Server.releases.withdraw(id))
    maeve.send(Server.releases.delete_tree(as_it_stands(maeve, id)))
    expect enter(maeve, id, "Kit", undated()) fails e and e.kind is :not_found
    expect maeve.send(Server.trees.history(id, none)).items.is_empty()
    expect maeve.send(Server.trees.history(other, none)).items.size == 1
  })
}
