import test_tabs
import ./playing { guess, open_case_two, prove_case_two }

test "the copied result has the outcome, the verdicts and a link, and no names" with test_tabs {
  tab = open_case_two()
  prove_case_two(tab)
  tab.click("Challenge a friend")
  [headline, verdicts, link] = (tab.copied() else "").lines() else panic("it has three lines")
  expect headline == "The Deodorant Judge, High Court, case 2: proved (3 sniffs, 0 hints)"
  expect verdicts == "🤢🤢🌼"
  expect link.starts_with("http") and link.ends_with("/?court=high&case=2")
}

test "the copied result owns up to a hint" with test_tabs {
  tab = open_case_two()
  tab.click("Ask the clerk (3)")
  guess(tab, "Cleo Otto Femi")
  tab.click("Challenge a friend")
  expect (tab.copied() else "").starts_with(
    "The Deodorant Judge, High Court, case 2: lucky (0 sniffs, 1 hint)"
  )
}
