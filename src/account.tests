import test_tabs { css, open_tab }
import server/scenarios { anonymous }
import ./helpers/screens { sign_in_by_form }
import ./helpers/staff { genealogist }
import ./main { play }

test "signing in takes the right password, which its owner can change" with scenarios, test_tabs {
  play(() => {
    (_, tab) = (genealogist("ann"), open_tab("/workroom"))
    sign_in_by_form(tab, "ann", "a-wrong-one")
    expect tab.is_visible("Those details don't match an account.")
    sign_in_by_form(tab, "ann", "a-password")
    tab.visit("/account")
    tab.type("Current password", "a-password")
    tab.type("New password", "another-password")
    tab.click("Change password")
    expect tab.is_visible("Your password has been changed.")
  })
}

test "a stranger can't give themselves an account, which would show them the living"
    with scenarios {
  play(() => {
    details = `"name":"Eve","email":"eve@example.com","password":"a-password"`
    for code in ["null", `""`, `"k7qm-2x9d-ht4b"`] {
      reply = anonymous().post("/_calls/account/join", "\{{details},\"code\":{code}}")
      expect reply.status() == 403 and reply.text_at("message") == "You need an invitation to join."
    }

    expect anonymous().send(Server.account.sign_in("eve@example.com", "a-password")) fails _
  })
}

test "a visitor who opens a team's screen is asked to sign in" with scenarios, test_tabs {
  play(() => {
    tab = open_tab(each("/account", "/team", "/workroom/1", "/workroom/1/preview"))
    expect tab.is_visible("Sign in") and tab.count(css(".brand")) == 1
  })
}
