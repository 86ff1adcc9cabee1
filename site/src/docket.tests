import test_tabs { css, open_tab, wait }
import ./case_file { CaseFile }
import ./playing {
  guess, look_at_files, night_case, open_case_two, open_muted, pick, prove_case_two, sitting, sniff,
}
import ./test_saves { store_files, store_text }

with test_tabs

test "a link has the same culprits in the page as in the rules' tests, up to the last number" {
  (linked, truth) = each(
    (1, "Kofi and Otto stink, and Milo wears the cologne."),
    (4001, "Cleo and Ivan stink, and Sven wears the cologne."),
    (65537, "Kofi and Pia stink, and Lola wears the cologne."),
    (99999, "Pia and Tariq stink, and Bo wears the cologne."),
  )

  tab = open_case_two()
  tab.visit("/?case={linked}")
  guess(tab, "Ada Bo Cleo")
  expect tab.texts(css(".case-number")) == ["Case {linked}"] and tab.is_visible(truth)
}

test "an address with a bad number opens a real case" {
  tab = open_tab("/?case={each("0", "100000", "-4", "soap", "")}")
  (_, linked) = tab.address().cut_last('=')
  expect tab.texts(css(".case-number")) == ["Case {linked else ""}"]
  expect tab.is_visible("12 sniffs left")
}

test "going back in the middle of a sniff spends it on neither case" {
  tab = open_case_two()
  prove_case_two(tab)
  tab.click("Next case")
  pick(tab, "Ada")
  tab.click("Sniff")
  tab.back()
  wait(3s)
  expect tab.count(css(".inked")) == 3
  tab.forward()
  expect tab.is_visible("12 sniffs left") and tab.is_disabled("Sniff")
}

test "a sniff that's interrupted is over, even if the player comes straight back" {
  tab = open_case_two()
  prove_case_two(tab)
  tab.click("Next case")
  pick(tab, "Ada")
  tab.click("Sniff")
  tab.back()
  tab.forward()
  expect tab.is_enabled("Bo")
  pick(tab, "Bo")
  wait(3s)
  expect tab.is_visible("12 sniffs left")
}

test "an old link and an old save are the High Court's, and the same number elsewhere is new" {
  tab = open_case_two()
  store_text(tab, `{"files":[{"number":2,"groups":[[2]],"advised":[]}]}`)
  tab.visit("/?court=small&case=2")
  expect tab.texts(css(".remaining strong, .sniffs-left")) == ["10 sniffs left", "168"]
  sniff(tab, "Ada")
  tab.visit(each("/?case=2", "/?court=high&case=2", "/?court=moon&case=2", "/?court=high"))
  expect sitting(tab) == "High Court, Case 2"
  expect tab.texts(css(".remaining strong, .sniffs-left")) == ["11 sniffs left", "342"]
  guess(tab, "Ada Bo Cleo")
  expect tab.is_visible("Cleo and Otto stink, and Femi wears the cologne.")
}

test "an address without a good number leads to the open case of the court that it means" {
  set_time_limit(120s)
  tab = open_case_two()
  store_files(tab, [
    CaseFile { court: :high, number: 3 },
    CaseFile { court: :small, number: 4 },
    CaseFile { court: :county, number: 5 },
  ])

  for (address, expected) in [
    ("/", "/?court=county&case=5"),
    ("/?from=a-friend", "/?court=county&case=5"),
    ("/?court=small", "/?court=small&case=4"),
    ("/?court=small&case=100000", "/?court=small&case=4"),
    ("/?case=soap", "/?court=high&case=3"),
    ("/?court=moon", "/?court=high&case=3"),
  ] {
    tab.visit(address)
    expect tab.address() == expected
  }
}

test "a bare address starts in the High Court, and then follows the latest case even if it's closed" {
  tab = open_muted("/")
  expect sitting(tab).starts_with("High Court")
  sniff(tab, "Ada")
  tab.visit("/?court=small&case=2")
  guess(tab, "Ada Bo Cleo")
  tab.visit("/")
  expect sitting(tab).starts_with("Small Claims") and sitting(tab) != "Small Claims, Case 2"
  expect tab.is_visible("10 sniffs left")
}

test "a mark that's rubbed out leaves its case on file, as the one that a bare address opens" {
  tab = open_case_two()
  sniff(tab, "Cleo")
  tab.visit(night_case)
  for _ in 0..2 { tab.click("Mark Ada not a stinker") }
  expect look_at_files(tab)[..4]
    == ["Night Court, case 594", "0 sniffs, unaided", "open", "High Court, case 2"]
  tab.visit("/")
  expect sitting(tab) == "Night Court, Case 594"
  expect tab.count(css(".marks [aria-pressed=false]")) == 24
}
