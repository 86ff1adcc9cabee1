import test_tabs
import ./playing { open_case_two, prove_case_two }

test "the copied result has the outcome, the verdicts and a link, and no names" with test_tabs {
  tab = open_case_two()
  prove_case_two(tab)
  tab.click("Challenge a friend")
  [headline, verdicts, link] = (tab.copied() else "").lines() else panic("it has three lines")
  expect headline == "The Deodorant Judge, case 2: proved (3 sniffs, 0 hints)"
  expect verdicts == "🤢🤢🌼"
  expect link.starts_with("http") and link.ends_with("/?case=2")
}
