import test_tabs { BrowserTab, css }
import ./playing { look_at_files, open_case_two, sniff, sniff_booth }
import ./test_saves { store_text }

with test_tabs

test "the clerk advises on three sniffs, and repeats herself for free" {
  tab = open_case_two()
  for left in [3, 2, 1] {
    tab.click("Ask the clerk ({left})")
    advice = tab.texts(css(".penciled .member"))
    tab.click("Empty the booth")
    tab.click("Ask the clerk ({left - 1})")
    expect not advice.is_empty() and tab.texts(css(".penciled .member")) == advice
    sniff_booth(tab)
  }

  expect tab.is_disabled("Ask the clerk (0)")
}

// Returns the initials of the clerk's group, and leaves the booth empty.
fn ask_clerk(tab: BrowserTab, hints_left: Int) -> Text {
  tab.click("Ask the clerk ({hints_left})")
  initials = tab.texts(css(".penciled .member")).join("")
  tab.click("Empty the booth")
  initials
}

test "a hint is free again until a sniff rules something out, and then it's new" {
  tab = open_case_two()
  sniff(tab, "Cleo")
  expect ask_clerk(tab, 3) == "ABCDEFGHIJ"
  tab.click("Reuse group 1")
  sniff_booth(tab)
  tab.reload()
  expect ask_clerk(tab, 2) == "ABCDEFGHIJ" and look_at_files(tab)[1] == "2 sniffs, 1 hint"
  sniff(tab, "Otto")
  expect tab.texts(css(".remaining strong")) == ["18"]
  expect ask_clerk(tab, 2) == "ABCDEFGHIJ" and look_at_files(tab)[1] == "3 sniffs, 2 hints"
}

test "with no hints left, the third can be heard again until a sniff rules something out" {
  tab = open_case_two()
  for (hints_left, name) in [(3, "Cleo"), (2, "Otto")] {
    _ = ask_clerk(tab, hints_left)
    sniff(tab, name)
  }

  third = ask_clerk(tab, 1)
  sniff(tab, "Cleo")
  expect tab.is_enabled("Ask the clerk (0)")
  expect ask_clerk(tab, 0) == third and look_at_files(tab)[1] == "3 sniffs, 3 hints"
  sniff(tab, "Ada Cleo")
  expect tab.texts(css(".remaining strong")) == ["17"] and tab.is_disabled("Ask the clerk (0)")
}

test "a hint fills only its own tab's booth, and another tab can hear it again for free" {
  (one, other) = (open_case_two(), open_case_two())
  sniff(one, "Cleo")
  other.click("Ask the clerk (3)")
  expect one.count(css(".penciled .member, .volunteer[aria-pressed=true]")) == 0
  one.click("Ask the clerk (2)")
  for tab in [one, other] {
    expect tab.texts(css(".penciled .member")).join("") == "ABCDEFGHIJ"
    expect tab.count(css(".occupant")) == 10 and tab.is_visible("Ask the clerk (2)")
    expect look_at_files(tab)[1] == "1 sniff, 1 hint"
  }
}

test "a hint that a saved case was charged twice for stays charged, but isn't a third time" {
  tab = open_case_two()
  store_text(tab, `{"files":[{"number":2,"groups":[[2],[2],[2]],"advised":[1,2]}]}`)
  expect ask_clerk(tab, 1) == "ABCDEFGHIJ" and look_at_files(tab)[1] == "3 sniffs, 2 hints"
}
