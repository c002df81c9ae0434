import test_tabs { css }
import server/scenarios
import ./helpers/families { born, undated }
import ./helpers/screens { cards }
import ./helpers/staff { genealogist }
import ./helpers/stock_trees { enter_tuohys }
import ./helpers/workroom { enter }
import ./main { play }

test "a contradiction names its records, and goes when one is corrected" with scenarios, test_tabs {
  play(() => {
    ann = genealogist("ann")
    tuohys = enter_tuohys(ann)
    _ = enter(ann, tuohys.id, "Kit Tuohy", born(1953), [tuohys.pat])
    tab = ann.open_tab("/workroom/{tuohys.id}")
    expect tab.texts(css(".disputed .name")) == ["Pat", "Tuohy", "Kit", "Tuohy"]
    expect tab.count(css("path.disputed")) == 1 and cards(tab).ends_with("Kit Tuohy b. 1953")

    _ = enter(ann, tuohys.id, "Bríd Tuohy", undated(), [tuohys.tom])
    tab.reload()
    expect tab.texts(css(".facts dd")) == ["6", "2", "3", "3"]

    tab.click("Contradictions 1")
    expect tab.texts(css(".dispute h2")) == ["Kit Tuohy would be born by 1951, yet not before 1953"]
    expect tab.texts(css(".dispute button")) == [
      "Pat Tuohy died in 1950",
      "Pat Tuohy is a parent of Kit Tuohy",
      "Kit Tuohy was born in 1953",
    ]

    tab.click("Pat Tuohy died in 1950")
    expect tab.has_text(css(".panel .alert"), "In a contradiction: Kit Tuohy would be born")
    tab.click("Edit")
    tab.type("Year of death", "1956")
    tab.click("Save")
    expect tab.is_visible("The records agree") and tab.count(css(".panel .alert")) == 0
  })
}
