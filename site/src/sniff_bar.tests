import test_tabs { css }
import ./playing { open_case_two, pick, sniff, sniff_booth }

with test_tabs

test "the forecast is what the notebook then shows" {
  tab = open_case_two()
  pick(tab, "Ada Cleo")

  // Any of the 18 outsiders wears the cologne, and 35 of the 171 pairs have Ada or Cleo.
  expect tab.texts(css(".branches span")) == ["630 left if it stinks", "2,790 if it passes"]
  expect tab.attribute(css(".balance .stinks"), "style") is some(left) and left.contains("630")
  expect tab.attribute(css(".balance .passes"), "style") is some(right) and right.contains("2790")
  sniff_booth(tab)
  expect tab.texts(css(".remaining")) == ["630 explanations left"]
}

test "a group whose verdict is already known gets a warning" {
  tab = open_case_two()
  for names in ["Cleo", "Ada"] { sniff(tab, names) }
  tab.click("Reuse group 1")
  expect tab.is_visible("This group is sure to stink. You'd learn nothing.")
  tab.click("Reuse group 2")
  expect tab.is_visible("This group is sure to pass. You'd learn nothing.")
}

test "a group that would settle the case isn't called a waste, and then there's no hint to buy" {
  tab = open_case_two()
  for names in ["Cleo", "Otto", "Cleo Femi Gus"] { sniff(tab, names) }
  pick(tab, "Cleo Femi")
  expect tab.texts(css(".branches span")) == ["1 left if it stinks", "1 if it passes"]
  expect tab.is_enabled("Ask the clerk (3)")
  sniff_booth(tab)
  tab.click("Test a group")
  expect tab.is_disabled("Ask the clerk (3)")
}
