import test_tabs { css }
import ./playing { guess, open_case_two, pick, prove_case_two, sniff }

with test_tabs

test "the forecast is what the notebook then shows" {
  tab = open_case_two()
  pick(tab, "Ada Cleo")

  // Any of the 18 outsiders wears the cologne, and 35 of the 171 pairs have Ada or Cleo.
  expect tab.texts(css(".branches span")) == ["630 left if it stinks", "2,790 if it passes"]
  expect tab.attribute(css(".balance .stinks"), "style") is some(left) and left.contains("630")
  expect tab.attribute(css(".balance .passes"), "style") is some(right) and right.contains("2790")
  sniff(tab, "")
  expect tab.texts(css(".remaining")) == ["630 explanations left"]
}

test "a group whose verdict is already known gets a warning" {
  tab = open_case_two()
  for names in ["Cleo", "Ada"] { sniff(tab, names) }
  tab.click("Reuse group 1")
  expect tab.is_visible("This group is sure to stink. You'd learn nothing.")
  tab.click("Reuse group 2")
  expect tab.is_visible("This group is sure to pass. You'd learn nothing.")
}

test "a group that would settle the case isn't called a waste, and then there's no hint to buy" {
  tab = open_case_two()
  for names in ["Cleo", "Otto", "Cleo Femi Gus"] { sniff(tab, names) }
  pick(tab, "Cleo Femi")
  expect tab.texts(css(".branches span")) == ["1 left if it stinks", "1 if it passes"]
  expect tab.is_enabled("Ask the clerk (3)")
  sniff(tab, "")
  tab.click("Test a group")
  expect tab.is_disabled("Ask the clerk (3)")
}

test "the clerk advises on three sniffs, and repeats herself for free" {
  tab = open_case_two()
  for left in [3, 2, 1] {
    tab.click("Ask the clerk ({left})")
    advice = tab.texts(css(".penciled .member"))
    tab.click("Empty the booth")
    tab.click("Ask the clerk ({left - 1})")
    expect not advice.is_empty() and tab.texts(css(".penciled .member")) == advice
    sniff(tab, "")
  }

  expect tab.is_disabled("Ask the clerk (0)")
}

test "the report says how the clerk would have done" {
  tab = open_case_two()
  prove_case_two(tab)
  expect tab.is_visible("The clerk, working alone, would have proved it in 12 sniffs.")
}

test "the report admits it when the clerk would have been left with a coin toss" {
  tab = open_case_two()
  tab.visit("/?case=137")
  guess(tab, "Ada Bo Cleo")
  expect tab.is_visible("This was a hard one: even the clerk would have had to guess among 2.")
}
