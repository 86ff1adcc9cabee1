import test_tabs { css, wait }
import ./playing { assessed, guess, name_culprits, open_case_two, pick, sniff }

with test_tabs

test "the seats fill in turn, and the accusation waits for all three" {
  tab = open_case_two()
  name_culprits(tab, "Otto Ada")
  expect assessed(tab) == "Pick the cologne wearer from the volunteers."
  expect tab.is_disabled("Accuse")
  pick(tab, "Femi Ada Cleo")
  expect tab.texts(css(".seat strong")) == ["Otto", "Cleo", "Femi"]
  expect tab.texts(css(".placard")) == ["Stinker", "Stinker", "Cologne"]
  expect tab.texts(css(".volunteer.cologne .name")) == ["Femi"]
  expect assessed(tab) == "That fits the notebook, but it's a 1 in 3,420 guess."
}

test "the cologne wearer can be named first" {
  tab = open_case_two()
  tab.click("Name the culprits")
  tab.click("Cologne wearer: nobody")
  pick(tab, "Femi Bo")
  expect tab.texts(css(".seat strong")) == ["Bo", "?", "Femi"]
}

test "a theory is checked against each sniff" {
  tab = open_case_two()
  for names in ["Cleo", "Ada", "Cleo Femi"] { sniff(tab, names) }
  name_culprits(tab, "Cleo Ada Bo")
  expect assessed(tab) == "That can't be right: it doesn't fit sniffs 2 and 3."
  expect tab.texts(css(".objection th")) == ["2", "3"]
  pick(tab, "Femi")
  expect assessed(tab) == "That can't be right: it doesn't fit sniff 2."
}

test "a coin toss is called a guess, and isn't said to be settled" {
  tab = open_case_two()
  for names in ["Cleo", "Otto", "Cleo Femi Gus"] { sniff(tab, names) }
  expect not tab.has_text(css(".speech"), "One explanation is left.") and tab.is_visible("Sniff")
  name_culprits(tab, "Cleo Otto Femi")
  expect assessed(tab) == "That fits the notebook, but it's a 1 in 2 guess."
}

test "the names outlast Backspace, which does nothing here, and a group that's reused" {
  tab = open_case_two()
  sniff(tab, "Cleo")
  pick(tab, "Gus Hana")
  name_culprits(tab, "Ada Bo Dev")
  tab.press("backspace")
  expect tab.texts(css(".seat strong")) == ["Ada", "Bo", "Dev"]
  expect tab.texts(css("tbody tr:nth-child(2) .member")) == ["G", "H"]
  tab.click("Reuse group 1")
  expect tab.attribute("Test a group", "aria-selected") == "true" and tab.is_enabled("Sniff")
  expect tab.texts(css(".volunteer[aria-pressed=true] .name")) == ["Cleo"]
  tab.click("Name the culprits")
  expect tab.texts(css(".seat strong")) == ["Ada", "Bo", "Dev"]
}

test "after the twelfth sniff, all that's left is to accuse" {
  tab = open_case_two()
  for _ in 0..12 { sniff(tab, "Ada") }
  expect tab.texts(css(".sniffs-left")) == ["0 sniffs left"]
  expect tab.has_text(css(".speech"), "that was my last sniff")
  expect tab.count(css(".nose-meter .spent")) == 12
  expect tab.is_disabled("Test a group") and tab.is_disabled("Reuse group 1")
  pick(tab, "Bo")
  expect tab.is_visible("First stinker: Bo") and tab.count(css(".clothes-peg")) == 1
}

test "proof that comes with the twelfth sniff isn't called a guess" {
  tab = open_case_two()
  for _ in 0..10 { sniff(tab, "Cleo") }
  for names in ["Otto", "Cleo Femi"] { sniff(tab, names) }
  expect tab.has_text(css(".speech"), "One explanation is left.")
  pick(tab, "Cleo Otto Femi")
  tab.click("Accuse")
  expect tab.is_visible("You proved it in 12 sniffs. No other explanation fits them.")
}

test "the accusation can't be opened in the middle of a sniff" {
  tab = open_case_two()
  pick(tab, "Cleo")
  tab.click("Sniff")
  tab.click("Name the culprits")
  wait(2s)
  expect tab.is_visible("Sniff") and not tab.is_visible("Accuse")
}
