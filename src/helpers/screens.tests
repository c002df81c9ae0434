// Working and reading the page in a tab.
import test_tabs { BrowserTab, css }

pub fn sign_in_by_form(tab: BrowserTab, name: Str, password: Str) {
  tab.type("Email", "{name}@example.com")
  tab.type("Password", password)
  tab.click("Sign in")
}

// All the text in a diagram's boxes.
pub fn cards(tab: BrowserTab) -> Text { tab.texts(css(".person text")).join(" ") }
