import test_tabs { css }
import server/scenarios { TestClient, anonymous }
import ./account { joined }
import ./family { undated }
import ./main { play }
import ./records { enter }

pub fn start_tree(member: TestClient, title: Str = "The Tuohys") -> Text {
  member.send(Server.trees.start(Heading { title }))
}

test "a tree that one genealogist starts is listed for the others" with scenarios, test_tabs {
  play(() => {
    tab = joined("ann").open_tab("/workroom")
    expect tab.is_visible("No trees yet")
    tab.click("New tree")
    tab.type("Title", " ")
    tab.click("Start the tree")
    expect tab.is_visible("Enter a title of up to 80 characters.")
    tab.type("Title", "The Tuohys")
    tab.click("Start the tree")
    expect tab.is_visible("Nobody is in this tree yet")
    expect joined("bo").open_tab("/workroom").texts(css("tbody a")) == ["The Tuohys"]
  })
}

test "a visitor can't list or start trees" with scenarios {
  play(() => {
    expect anonymous().send(Server.trees.list()) fails e and e.kind is :signed_out
    starting = Server.trees.start(Heading { title: "Mine" })
    expect anonymous().send(starting) fails e and e.kind is :signed_out
  })
}

test "a tree is renamed, and its history says so" with scenarios, test_tabs {
  play(() => {
    ann = joined("ann")
    tab = ann.open_tab("/workroom/{start_tree(ann)}?tab=history")
    tab.click("Edit the title and introduction")
    tab.type("Title", "The Tooheys")
    tab.click("Save")
    expect tab.texts(css("h1")) == ["The Tooheys"]
    expect tab.texts(css(".events p"))
      == ["Edited the title, district or introduction", "Started the tree"]
  })
}

test "the history's second page starts where its first ends" with scenarios, test_tabs {
  play(() => {
    ann = joined("ann")
    id = start_tree(ann)
    for number in 1..=51 { _ = enter(ann, id, "Mary {number}", undated()) }
    tab = ann.open_tab("/workroom/{id}?tab=history")
    expect tab.texts(css(".events p")).last() == "Added Mary 2"
    tab.click("Older")
    expect tab.texts(css(".events p")) == ["Added Mary 1", "Started the tree"]
  })
}
