import test_tabs { BrowserTab, css, wait }
import ./playing {
  guess, look_at_files, name_culprits, night_case, open_case_two, open_muted, pick, sitting, sniff,
}

with test_tabs

fn assessed(tab: BrowserTab) -> Text { tab.texts(css(".assessment")).join("") }

test "the seats fill in turn, and the accusation waits for all three" {
  tab = open_case_two()
  name_culprits(tab, "Otto Ada")
  expect assessed(tab) == "Pick the cologne wearer from the volunteers."
  expect tab.is_disabled("Accuse")
  pick(tab, "Femi Ada Cleo")
  expect tab.texts(css(".seat strong")) == ["Otto", "Cleo", "Femi"]
  expect tab.texts(css(".placard")) == ["Stinker", "Stinker", "Cologne"]
  expect tab.texts(css(".volunteer.cologne .name")) == ["Femi"]
  expect assessed(tab) == "That fits the notebook, but it's a 1 in 3,420 guess."
}

test "the cologne wearer can be named first" {
  tab = open_case_two()
  name_culprits(tab, "")
  tab.click("Cologne wearer: nobody")
  pick(tab, "Femi Bo")
  expect tab.texts(css(".seat strong")) == ["Bo", "?", "Femi"]
}

test "a theory is checked against each sniff" {
  tab = open_case_two()
  for names in ["Cleo", "Ada", "Cleo Femi"] { sniff(tab, names) }
  name_culprits(tab, "Cleo Ada Bo")
  expect assessed(tab) == "That can't be right: it doesn't fit sniffs 2 and 3."
  expect tab.texts(css(".objection th")) == ["2", "3"]
  pick(tab, "Femi")
  expect assessed(tab) == "That can't be right: it doesn't fit sniff 2."
}

test "a coin toss is called a guess, and isn't said to be settled" {
  tab = open_case_two()
  for names in ["Cleo", "Otto", "Cleo Femi Gus"] { sniff(tab, names) }
  expect not tab.has_text(css(".speech"), "One explanation is left.") and tab.is_visible("Sniff")
  name_culprits(tab, "Cleo Otto Femi")
  expect assessed(tab) == "That fits the notebook, but it's a 1 in 2 guess."
}

test "backing out of a guess keeps the case, the names and the half-filled booth" {
  tab = open_case_two()
  pick(tab, "Gus Hana")
  name_culprits(tab, "Cleo Otto Femi")
  tab.click("Accuse")
  tab.click("Not yet")
  expect tab.texts(css(".seat strong")) == ["Cleo", "Otto", "Femi"]
  tab.click("Test a group")
  expect tab.texts(css(".volunteer[aria-pressed=true] .name")) == ["Gus", "Hana"]
}

test "the names outlast Backspace, which does nothing here, and a group that's reused" {
  tab = open_case_two()
  sniff(tab, "Cleo")
  pick(tab, "Gus Hana")
  name_culprits(tab, "Ada Bo Dev")
  tab.press("backspace")
  expect tab.texts(css(".seat strong")) == ["Ada", "Bo", "Dev"]
  expect tab.texts(css("tbody tr:nth-child(2) .member")) == ["G", "H"]
  tab.click("Reuse group 1")
  expect tab.attribute("Test a group", "aria-selected") == "true" and tab.is_enabled("Sniff")
  expect tab.texts(css(".volunteer[aria-pressed=true] .name")) == ["Cleo"]
  tab.click("Name the culprits")
  expect tab.texts(css(".seat strong")) == ["Ada", "Bo", "Dev"]
}

test "proof leads straight to the accusation, which needs no second thought" {
  tab = open_case_two()
  for names in ["Cleo", "Otto", "Cleo Femi"] { sniff(tab, names) }
  expect tab.has_text(css(".speech"), "One explanation is left.")
  pick(tab, "Otto Cleo Femi")
  expect assessed(tab) == "No other explanation fits. You have proof."
  tab.click("Accuse")
  expect tab.texts(css(".speech strong")) == ["Guilty, and proved!"]
}

test "names that contradict a solved notebook get a warning" {
  tab = open_case_two()
  for names in ["Cleo", "Otto", "Cleo Femi"] { sniff(tab, names) }
  pick(tab, "Otto Cleo Gus")
  tab.click("Accuse")
  expect tab.is_visible("That can't be right: it doesn't fit sniff 3. You get only one accusation.")
  tab.click("Not yet")
  pick(tab, "Femi")
  tab.click("Accuse")
  expect tab.texts(css(".stamp")) == ["proved"]
}

test "after the twelfth sniff, all that's left is to accuse" {
  tab = open_case_two()
  for _ in 0..12 { sniff(tab, "Ada") }
  expect tab.texts(css(".sniffs-left")) == ["0 sniffs left"]
  expect tab.has_text(css(".speech"), "that was my last sniff")
  expect tab.count(css(".nose-meter .spent")) == 12
  expect tab.is_disabled("Test a group") and tab.is_disabled("Reuse group 1")
  pick(tab, "Bo")
  expect tab.is_visible("First stinker: Bo") and tab.count(css(".clothes-peg")) == 1
}

test "proof that comes with the twelfth sniff isn't called a guess" {
  tab = open_case_two()
  for _ in 0..10 { sniff(tab, "Cleo") }
  for names in ["Otto", "Cleo Femi"] { sniff(tab, names) }
  expect tab.has_text(css(".speech"), "One explanation is left.")
  pick(tab, "Cleo Otto Femi")
  tab.click("Accuse")
  expect tab.is_visible("You proved it in 12 sniffs. No other explanation fits them.")
}

test "the accusation can't be opened in the middle of a sniff" {
  tab = open_case_two()
  pick(tab, "Cleo")
  tab.click("Sniff")
  tab.click("Name the culprits")
  wait(2s)
  expect tab.is_visible("Sniff") and not tab.is_visible("Accuse")
}

// Leaves the question before an accusation up, on names that a sniff of Cleo rules out.
fn ask_question(tab: BrowserTab) {
  name_culprits(tab, "Ada Bo Cleo")
  tab.click("Accuse")
  expect tab.is_visible("Not yet")
}

test "the question stays through another tab's hint, and goes at its sniff" {
  (one, other) = (open_case_two(), open_case_two())
  ask_question(one)
  other.click("Ask the clerk (3)")
  wait(1s)
  expect one.is_visible("Accuse without proof?")
  other.click("Empty the booth")
  sniff(other, "Cleo")
  expect not one.is_visible("Accuse without proof?") and one.count(css(".stamp")) == 0
  expect one.texts(css(".seat strong")) == ["Ada", "Bo", "Cleo"]
  expect assessed(one) == "That can't be right: it doesn't fit sniff 1."
}

test "the Night Court's question stays through another tab's mark, and goes at its sniff" {
  (one, other) = (open_muted(night_case), open_muted(night_case))
  ask_question(one)
  other.click("Mark Ada not a stinker")
  wait(1s)
  expect one.is_visible("Is that your final answer?")
  sniff(other, "Cleo")
  expect not one.is_visible("Is that your final answer?") and one.count(css(".stamp")) == 0
  expect one.texts(css(".seat strong")) == ["Ada", "Bo", "Cleo"]
}

test "the question goes when another tab closes the case, which then stays in its place on file" {
  (one, other) = (open_case_two(), open_case_two())
  ask_question(one)
  guess(other, "Dev Edie Femi")
  other.visit("/?case=3")
  sniff(other, "Ada")
  expect one.texts(css(".stamp")) == ["wrong"] and not one.is_visible("Not yet")
  expect look_at_files(one).first() == "High Court, case 3"
  one.click("High Court. Choose another court")
  one.click("High Court")
  expect sitting(one) == "High Court, Case 3"
}
