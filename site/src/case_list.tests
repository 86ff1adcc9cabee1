import test_tabs { css }
import ./playing { guess, open_case_two, prove_case_two, sitting, sniff, sniff_booth, tally_of }
import ./test_saves { store_text }

with test_tabs

test "with nothing on file, the list says so" {
  tab = open_case_two()
  tab.click("Case files")
  expect tab.texts(css(".tally b")) == List.filled(3 * Court.all.size, "0")
  expect tab.is_visible("Nothing is on file yet. A case is filed at its first sniff.")
}

test "the files count each outcome, and lead back to a case that was left open" {
  set_time_limit(120s)
  tab = open_case_two()
  prove_case_two(tab)
  for case in [1, 3] {
    tab.visit("/?case={case}")
    guess(tab, "Ada Bo Cleo")
  }

  tab.visit("/?case=4")
  tab.click("Ask the clerk (3)")
  sniff_booth(tab)
  tab.click("Case files")
  tab.click("Start a new case")
  expect tab.is_visible("12 sniffs left")
  tab.click("Case files")
  expect tab.texts(css(".tally th")) == ["Court", "proved", "lucky", "wrong"]
  expect tally_of(tab, "High Court") == ["1", "0", "2"]
  expect tab.texts(css(".files b")) == ["open", "wrong", "wrong", "proved"]
  expect tab.texts(css(".files .muted")).first() == "1 sniff, 1 hint"
  tab.click("High Court, case 4")
  expect tab.is_visible("11 sniffs left") and tab.count(css("dialog")) == 0
}

test "the list says what each case's report says, whatever the save says" {
  set_time_limit(120s)
  (edited, outcome, effort) = each(
    (
      `{"files":[{"number":2,"groups":[[2]],"outcome":"proved","accusation":{"first":2,"second":14,"cologne":5}}]}`,
      "lucky",
      "1 sniff",
    ),
    (
      `{"files":[{"number":2,"outcome":"wrong","groups":[[2],[14],[2,5]],"accusation":{"first":2,"second":14,"cologne":5}}]}`,
      "proved",
      "3 sniffs",
    ),
    (`{"files":[{"number":2,"outcome":"proved","groups":[[2],[14],[2,5]]}]}`, "open", "3 sniffs"),
    // The judge takes neither an empty group nor a thirteenth, which here would have been proof.
    (
      `{"files":[{"number":2,"groups":[[],[2],[14],[14],[14],[14],[14],[14],[14],[14],[14],[14],[14],[2,5]],"accusation":{"first":2,"second":14,"cologne":5}}]}`,
      "lucky",
      "12 sniffs",
    ),
    // Of two files for one case, the first is the one that opens.
    (
      `{"files":[{"number":2,"accusation":{"first":2,"second":14,"cologne":5}},{"number":2,"groups":[[2],[14],[2,5]],"accusation":{"first":2,"second":14,"cologne":5}}]}`,
      "lucky",
      "0 sniffs",
    ),
  )

  tab = open_case_two()
  store_text(tab, edited)
  tab.reload()
  expect (tab.texts(css(".stamp")).first() else "open") == outcome
  tab.click("Case files")

  // The one case here that's open has its proof.
  expect tab.texts(css(".files b")) == [if outcome == "open" { "ready to accuse" } else { outcome }]
  expect tab.texts(css(".files .muted")) == ["{effort}, 0 hints"]
  expect tally_of(tab, "High Court")
    == Outcome.all.map(it => "{if it.name == outcome { 1 } else { 0 }}")
}

test "each case is listed and tallied under its own court, and a new case stays in the court" {
  set_time_limit(120s)
  tab = open_case_two()
  guess(tab, "Cleo Otto Femi")
  tab.visit("/?court=county&case=2")
  guess(tab, "Ada Bo Dev")
  tab.click("Case files")
  tab.click("Start a new case")
  expect sitting(tab).starts_with("County Court") and tab.is_visible("11 sniffs left")
  tab.click("Case files")
  expect tab.texts(css(".files a")) == ["County Court, case 2", "High Court, case 2"]
  expect tally_of(tab, "Small Claims") == ["0", "0", "0"]
  expect tally_of(tab, "County Court") == ["0", "0", "1"]
  expect tally_of(tab, "High Court") == ["0", "1", "0"]
  tab.click("County Court, case 2")
  expect sitting(tab) == "County Court, Case 2" and tab.texts(css(".stamp")) == ["wrong"]
}
