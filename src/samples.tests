import test_tabs { css }
import server/scenarios
import ./helpers/staff { genealogist, invited }
import ./main { play }

test "only an archivist can load the samples, and only once" with scenarios, test_tabs {
  play(() => {
    (ann, (maeve, _)) = (genealogist("ann"), invited("maeve", :archivist))
    expect not ann.open_tab("/workroom").is_visible("Load three sample trees")
    expect ann.send(Server.samples.load()) fails e and e.kind is :forbidden

    tab = maeve.open_tab("/workroom")
    tab.click("Load three sample trees")
    expect tab.texts(css("tbody a"))
      == ["The Gallaghers of Gweedore", "The O'Sullivans of Beara", "The Tuohys of Feakle"]
    expect maeve.send(Server.samples.load()) fails e and e.message.contains("empty workroom")
  })
}

test "close family leaves out uncles, cousins and great-grandparents" with scenarios, test_tabs {
  play(() => {
    tab = invited("maeve", :archivist).0.open_tab("/workroom")
    tab.click("Load three sample trees")
    tab.click("The Tuohys of Feakle")
    tab.type("Find a person", "martin")
    tab.press("enter")
    tab.click("Close family only")
    expect tab.texts(css(".person text:first-of-type")).sorted() == [
      "Catherine", "Ellen", "John", "Kathleen", "Martin", "Nora", "Patrick", "Peg", "Pádraig",
      "Úna",
    ]
    tab.click("Close")
    expect tab.count(css(".person")) == 17
  })
}
