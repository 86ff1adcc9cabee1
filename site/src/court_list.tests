import test_tabs { css, wait }
import ./case_file { CaseFile }
import ./playing { choose, guess, name_culprits, open_case_two, pick, sitting, sniff }
import ./test_saves { store_files }

with test_tabs

test "every court is offered with a line on whom it suits, and the present one is marked" {
  tab = open_case_two()
  tab.click("High Court. Choose another court")
  expect tab.texts(css(".courts strong"))
    == ["Small Claims", "County Court", "High Court", "Night Court"]
  expect tab.texts(css(".courts small"))[0] == "8 volunteers, 10 sniffs"
  expect tab.texts(css(".courts span")).all(line => line.starts_with("For "))
  expect tab.texts(css(".courts [aria-current=true] strong")) == ["High Court"]
}

test "choosing a court returns to its latest case while that's open, and then to a new one" {
  set_time_limit(120s)
  tab = open_case_two()
  sniff(tab, "Cleo")
  tab.visit("/?court=small&case=2")
  sniff(tab, "Ada")
  choose(tab, "High Court")
  expect sitting(tab) == "High Court, Case 2" and tab.count(css("dialog")) == 0
  expect tab.texts(css(".member, td.left")) == ["C", "342"] and tab.is_visible("11 sniffs left")
  choose(tab, "Small Claims")
  expect sitting(tab) == "Small Claims, Case 2" and tab.is_visible("9 sniffs left")
  guess(tab, "Ada Bo Dev")
  choose(tab, "County Court")
  expect tab.texts(css(".remaining strong")) == ["660"]
  choose(tab, "Small Claims")
  expect sitting(tab).starts_with("Small Claims") and tab.is_visible("10 sniffs left")
}

test "nothing that's half done follows the player to the same number in another court" {
  set_time_limit(120s)
  tab = open_case_two()
  store_files(tab, [CaseFile { court: :small, number: 2 }])
  name_culprits(tab, "Tariq Sven Rosa")
  if each(some("Ada"), some("Tariq"), none) is some(name) {
    tab.click("Test a group")
    pick(tab, name)
    tab.click("Sniff")
  }

  choose(tab, "Small Claims")
  wait(3s)
  expect sitting(tab) == "Small Claims, Case 2" and tab.is_visible("10 sniffs left")
  expect tab.count(css(".occupant, .member")) == 0
  tab.click("Name the culprits")
  expect tab.texts(css(".seat strong")) == ["?", "?", "?"]
  tab.back()
  expect sitting(tab) == "High Court, Case 2" and tab.is_visible("12 sniffs left")
}
