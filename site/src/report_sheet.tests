import test_tabs { css, wait }
import ./playing { guess, open_case_two, pick, prove_case_two, sniff }

with test_tabs

const the_truth = "Cleo and Otto stink, and Femi wears the cologne."

test "a proof is reported as proved, and the masked sniff is pointed out" {
  tab = open_case_two()
  prove_case_two(tab)
  expect tab.texts(css(".stamp")) == ["proved"]
  expect tab.texts(css(".reasons p"))[..3] == [
    the_truth,
    "You proved it in 3 sniffs. No other explanation fits them.",
    "Femi's cologne hid a stinker in sniff 3.",
  ]
  expect tab.texts(css("td.verdict")) == ["stinks", "stinks", "masked"]
}

test "a sniff is marked as masked if the cologne hid either stinker, and not if it hid nobody" {
  tab = open_case_two()
  for names in ["Femi Ada", "Femi Otto", "Ada", "Cleo Otto", "Femi Cleo"] { sniff(tab, names) }
  expect tab.texts(css("td.verdict")) == ["passes", "passes", "passes", "stinks", "passes"]
  guess(tab, "Ada Bo Dev")
  expect tab.texts(css("td.verdict")) == ["passes", "masked", "passes", "stinks", "masked"]
  expect tab.is_visible("Femi's cologne hid a stinker in sniffs 2 and 5.")
}

test "a right guess is reported as lucky, with an explanation that fit as well" {
  tab = open_case_two()
  for names in ["Cleo", "Otto", "Cleo Femi Gus"] { sniff(tab, names) }
  expect tab.texts(css("td.verdict")) == ["stinks", "stinks", "passes"]
  guess(tab, "Cleo Otto Femi")
  expect tab.texts(css(".stamp")) == ["lucky"]
  expect tab.is_visible("You were right, but by luck: 2 explanations still fit your notebook.")
  expect tab.is_visible("For all you knew, Cleo and Otto stink, and Gus wears the cologne.")
}

test "a wrong guess is reported with the truth, and with the name that was mistaken" {
  tab = open_case_two()
  for names in ["Cleo", "Otto", "Cleo Femi Gus"] { sniff(tab, names) }
  guess(tab, "Cleo Otto Gus")
  expect tab.texts(css(".stamp")) == ["wrong"]
  expect tab.texts(css(".reasons p"))[..2]
    == [the_truth, "Your accusation fit the notebook, but it was a 1 in 2 guess."]
  expect tab.texts(css(".accused li")) == ["Cleo ✓", "Otto ✓", "Gus ✗"]

  // The grid lights up the true wearer, Femi, whose column is the seventh.
  expect tab.count(css("col.cologne:nth-child(7)")) == 1 and tab.count(css("col.cologne")) == 1
  expect tab.attribute(css(".stage"), "aria-label")
    == "The judge is wincing. In the booth: Cleo, Otto and Femi."
}

test "an accusation against the evidence is shown the sniff that ruled it out" {
  tab = open_case_two()
  for names in ["Cleo", "Femi"] { sniff(tab, names) }
  guess(tab, "Cleo Femi Otto")
  expect tab.is_visible("Your accusation had already been ruled out by sniff 2.")
  expect tab.texts(css(".objection th")) == ["2"]
  expect tab.texts(css(".accused li")) == ["Cleo ✓", "Femi ✗", "Otto ✗"]
}

test "the next case starts afresh" {
  tab = open_case_two()
  prove_case_two(tab)
  tab.click("Next case")
  expect tab.texts(css(".case-number")) != ["Case 2"]
  expect tab.texts(css(".remaining")) == ["3,420 explanations left"]
  expect tab.is_visible("12 sniffs left") and tab.is_disabled("Sniff")
  tab.click("Name the culprits")
  expect tab.texts(css(".seat strong")) == ["?", "?", "?"]
}

test "the second half of a double click can't skip the report" {
  tab = open_case_two()
  guess(tab, "Ada Bo Cleo")
  wait(400ms)
  expect tab.is_disabled("Next case")
  wait(1s)
  expect tab.is_enabled("Next case")
}

test "a group that was picked but never sniffed isn't left in the grid beside the report" {
  tab = open_case_two()
  sniff(tab, "Cleo")
  pick(tab, "Ada Bo Dev")
  expect tab.texts(css("tbody tr:nth-child(2) .member")) == ["A", "B", "D"]
  guess(tab, "Cleo Otto Femi")
  expect tab.texts(css(".stamp")) == ["lucky"]
  expect tab.count(css("tbody tr:nth-child(2) .member")) == 0
}

test "the report says how the clerk would have done" {
  tab = open_case_two()
  prove_case_two(tab)
  expect tab.is_visible("The clerk, working alone, would have proved it in 12 sniffs.")
}

test "the report admits it when the clerk would have been left with a coin toss" {
  tab = open_case_two()
  tab.visit("/?case=137")
  guess(tab, "Ada Bo Cleo")
  expect tab.is_visible("This was a hard one: even the clerk would have had to guess among 2.")
}
