import test_tabs { css }
import ./playing { guess, open_case_two, prove_case_two, sniff }

with test_tabs

test "with nothing on file, the list says so" {
  tab = open_case_two()
  tab.click("Case files")
  expect tab.texts(css(".tally dd")) == ["0", "0", "0"]
  expect tab.is_visible("Nothing is on file yet. A case is filed at its first sniff.")
}

test "the files count each outcome, and lead back to a case that was left open" {
  set_time_limit(120s)
  tab = open_case_two()
  prove_case_two(tab)
  for case in [1, 3] {
    tab.visit("/?case={case}")
    guess(tab, "Ada Bo Cleo")
  }

  tab.visit("/?case=4")
  tab.click("Ask the clerk (3)")
  sniff(tab, "")
  tab.click("Case files")
  tab.click("Start a new case")
  expect tab.is_visible("12 sniffs left")
  tab.click("Case files")
  expect tab.texts(css(".tally dt")) == ["proved", "lucky", "wrong"]
  expect tab.texts(css(".tally dd")) == ["1", "0", "2"]
  expect tab.texts(css(".files b")) == ["open", "wrong", "wrong", "proved"]
  expect tab.texts(css(".files .muted")).first() == "1 sniff, 1 hint"
  tab.click("Case 4")
  expect tab.is_visible("11 sniffs left") and tab.count(css("dialog")) == 0
}
