// README.md's example, step by step. Change the two together.
import test_tabs { css, open_tab }
import server/scenarios { wait }
import ./helpers/screens { cards, sign_in_by_form }
import ./main { play }

test "the README's example runs as shown" with scenarios, test_tabs {
  play(() => {
    desk = open_tab("/")
    desk.click("Staff sign-in")
    sign_in_by_form(desk, "admin", "a-password")
    desk.click("New tree")
    desk.type("Title", "The Tuohys")
    desk.click("Start the tree")

    desk.click("Add a person")
    desk.type("Name", "Nora Tuohy")
    desk.click("Add")
    for (name, year) in [("Tom Tuohy", "1920"), ("Úna Tuohy", "1945")] {
      desk.click("Add a child")
      desk.type("Name", name)
      desk.type("Earliest birth year", year)
      desk.type("Latest birth year", year)
      desk.click("Add")
    }

    expect cards(desk) == "Nora Tuohy b. 1875–1906 Tom Tuohy b. 1920 Úna Tuohy b. 1945"
    expect desk.texts(css(".person.withheld .name")) == ["Úna", "Tuohy"]
    desk.click("Release")
    desk.click("Release to the public")

    visitor = open_tab("/", browser: "private window")
    visitor.type("Search", "úna")
    wait(1s)
    expect visitor.is_visible("0 people found")
    visitor.visit("/")
    visitor.click("The Tuohys")
    expect cards(visitor) == "Nora Tuohy b. 1850–1906 Tom Tuohy b. 1920"
    visitor.click("Select Nora Tuohy")
    expect visitor.is_visible("1 child shown")
  })
}
