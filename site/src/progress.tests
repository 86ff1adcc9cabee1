// How far each case has got, as its row in Case files and the tab's title say.
import test_tabs { wait }
import ./playing { look_at_files, open_case_two, pick, sniff }

with test_tabs

test "a hint puts a case on file, with every explanation left" {
  tab = open_case_two()
  expect look_at_files(tab) == []
  tab.click("Ask the clerk (3)")
  expect look_at_files(tab)
    == ["High Court, case 2", "0 sniffs, 1 hint", "3,420 explanations left", "open"]
}

test "the count changes with the verdict, and is the same after a reload" {
  tab = open_case_two()
  pick(tab, "Cleo")
  tab.click("Sniff")
  wait(2s)
  for _ in 0..2 {
    expect look_at_files(tab)
      == ["High Court, case 2", "1 sniff, 0 hints", "342 explanations left", "open"]
    tab.reload()
  }
}
