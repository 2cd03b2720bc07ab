// What scenes share for working a tab and reading it. board.tests sets up the people and papers.
import csv
import test_tabs { BrowserTab, css }

pub fn sign_in_by_form(tab: BrowserTab, name: Str, password: Str) {
  tab.type("Email", "{name}@example.com")
  tab.type("Password", password)
  tab.click("Sign in")
}

pub fn paste_questions(tab: BrowserTab, pasted: Str) {
  tab.click("Paste a list")
  tab.paste("One question on each line", pasted)
  tab.click("Add them")
}

pub fn paste_scores(tab: BrowserTab, pasted: Str) {
  is_replacing = tab.is_visible("Replace scores")
  tab.click(if is_replacing { "Replace scores" } else { "Paste scores" })
  tab.paste("One candidate on each line", pasted)
  tab.click("Save the scores")
  if is_replacing { tab.click("Replace them") }
}

// Returns the rows of the file, with a | between their cells.
pub fn download_pass_list(tab: BrowserTab) -> List<Text> {
  tab.click("Pass list")
  text = (tab.downloads().last() else panic("nothing was downloaded")).text()
  csv.rows(text, ',').map(cells => cells.join("|"))
}

pub fn notices(tab: BrowserTab) -> Text { tab.texts(css("#notices")).join("") }

// This part of the page shows an address that ends in www@example.com, and nothing spills sideways.
pub fn expect_to_fit(tab: BrowserTab, part: Str) {
  expect tab.texts(css(part)).join(" ").contains("www@example.com")
  expect not tab.overflows_horizontally(css("html, {part}, {part} :is(li, td, p, small)"))
}
