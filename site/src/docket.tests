import json
import test_tabs { css, open_tab, wait }
import ./archive { Archive }
import ./case_file { CaseFile }
import ./damage { Damage }
import ./playing {
  guess, look_at_files, night_case, open_case_two, open_muted, pick, prove_case_two, sitting, sniff,
}
import ./test_saves {
  replaced_text, save_of_texts, store_files, store_text, stored_text, unread_text,
}

with test_tabs

test "a reload gives back neither sniffs nor hints, and the front door leads to the open case" {
  tab = open_case_two()
  sniff(tab, "Cleo")
  tab.click("Ask the clerk (3)")
  tab.reload()
  expect tab.is_visible("11 sniffs left") and tab.is_visible("Ask the clerk (2)")
  tab.visit("/")
  expect tab.address() == "/?court=high&case=2" and tab.texts(css("td.left")) == ["342"]
}

test "a closed case stays closed, and the front door then leads to a new one" {
  tab = open_case_two()
  guess(tab, "Ada Bo Cleo")
  tab.reload()
  expect tab.texts(css(".stamp")) == ["wrong"]
  tab.visit("/")
  expect tab.is_visible("12 sniffs left") and tab.address() != "/?court=high&case=2"
}

test "a link has the same culprits in the page as in the rules' tests, up to the last number" {
  (linked, truth) = each(
    (1, "Kofi and Otto stink, and Milo wears the cologne."),
    (4001, "Cleo and Ivan stink, and Sven wears the cologne."),
    (65537, "Kofi and Pia stink, and Lola wears the cologne."),
    (99999, "Pia and Tariq stink, and Bo wears the cologne."),
  )

  tab = open_case_two()
  tab.visit("/?case={linked}")
  guess(tab, "Ada Bo Cleo")
  expect tab.texts(css(".case-number")) == ["Case {linked}"] and tab.is_visible(truth)
}

test "an address with a bad number opens a real case" {
  tab = open_tab("/?case={each("0", "100000", "-4", "soap", "")}")
  (_, linked) = tab.address().cut_last('=')
  expect tab.texts(css(".case-number")) == ["Case {linked else ""}"]
  expect tab.is_visible("12 sniffs left")
}

test "going back in the middle of a sniff spends it on neither case" {
  tab = open_case_two()
  prove_case_two(tab)
  tab.click("Next case")
  pick(tab, "Ada")
  tab.click("Sniff")
  tab.back()
  wait(3s)
  expect tab.count(css(".inked")) == 3
  tab.forward()
  expect tab.is_visible("12 sniffs left") and tab.is_disabled("Sniff")
}

test "a sniff that's interrupted is over, even if the player comes straight back" {
  tab = open_case_two()
  prove_case_two(tab)
  tab.click("Next case")
  pick(tab, "Ada")
  tab.click("Sniff")
  tab.back()
  tab.forward()
  expect tab.is_enabled("Bo")
  pick(tab, "Bo")
  wait(3s)
  expect tab.is_visible("12 sniffs left")
}

test "two tabs that sniff at once share one nose" {
  (one, other) = (open_case_two(), open_case_two())
  for _ in 0..11 { sniff(one, "Ada") }
  pick(one, "Cleo")
  pick(other, "Bo")
  one.click("Sniff")
  wait(100ms)
  other.click("Sniff")
  wait(3s)
  for tab in [one, other] {
    expect tab.is_visible("0 sniffs left")
    expect tab.texts(css("tbody tr:nth-child(12) .member")) == ["C"]
  }
}

test "a move keeps a thousand other cases, and one from another tab" {
  set_time_limit(120s)
  (one, other) = (open_case_two(), open_case_two())
  numbers = List.filled_by(1000, at => 101 + at)
  store_files(one, numbers.map(number => CaseFile { number, groups: [[0]] }))
  other.visit("/?case=3")
  for tab in [one, other] { pick(tab, "Ada") }
  for tab in [one, other] { tab.click("Sniff") }
  wait(3s)
  one.reload()
  one.click("Case files")
  expect one.texts(css(".files a")).sorted()
    == (numbers + [2, 3]).map(number => "High Court, case {number}").sorted()
}

test "the game can be played when nothing can be saved" {
  tab = open_case_two()
  tab.set_storage_full(true)
  prove_case_two(tab)
  expect tab.texts(css(".stamp")) == ["proved"]
}

test "a save that's damaged is passed over, and its text is kept" {
  tab = open_case_two()
  damaged = `{"files":[{"number":2,"groups":[[20]]}]}`
  store_text(tab, damaged)
  tab.reload()
  sniff(tab, "Cleo")
  expect tab.texts(css("td.left")) == ["342"]
  expect unread_text(tab) == damaged
}

test "a closed case stays closed when another case's file is damaged" {
  tab = open_case_two()
  store_text(
    tab,
    `{"files":[{"number":2,"accusation":{"first":0,"second":1,"cologne":2}},{"number":3,"groups":[[20]]}]}`,
  )
  tab.reload()
  expect tab.texts(css(".stamp")) == ["wrong"]
}

test "later moves keep every file that can be read, and the text of one that can't" {
  set_time_limit(120s)
  damaged = save_of_texts([`{"number":7}`, each(Damage.all).text, `{"number":8,"groups":[[1]]}`])
  tab = open_case_two()
  store_text(tab, damaged)
  tab.reload()
  for names in ["Cleo", "Otto"] { sniff(tab, names) }
  expect json.decode<Archive>(stored_text(tab) else "").files == [
    CaseFile { number: 7 },
    CaseFile { number: 8, groups: [[1]] },
    CaseFile { number: 2, groups: [[2], [14]] },
  ]
  expect replaced_text(tab) == damaged
}

test "an old link and an old save are the High Court's, and the same number elsewhere is new" {
  tab = open_case_two()
  store_text(tab, `{"files":[{"number":2,"groups":[[2]],"advised":[]}]}`)
  tab.visit("/?court=small&case=2")
  expect tab.texts(css(".remaining strong, .sniffs-left")) == ["10 sniffs left", "168"]
  sniff(tab, "Ada")
  tab.visit(each("/?case=2", "/?court=high&case=2", "/?court=moon&case=2", "/?court=high"))
  expect sitting(tab) == "High Court, Case 2"
  expect tab.texts(css(".remaining strong, .sniffs-left")) == ["11 sniffs left", "342"]
  guess(tab, "Ada Bo Cleo")
  expect tab.is_visible("Cleo and Otto stink, and Femi wears the cologne.")
}

test "an address without a good number leads to the open case of the court that it means" {
  set_time_limit(120s)
  tab = open_case_two()
  store_files(tab, [
    CaseFile { court: :high, number: 3 },
    CaseFile { court: :small, number: 4 },
    CaseFile { court: :county, number: 5 },
  ])

  for (address, expected) in [
    ("/", "/?court=county&case=5"),
    ("/?from=a-friend", "/?court=county&case=5"),
    ("/?court=small", "/?court=small&case=4"),
    ("/?court=small&case=100000", "/?court=small&case=4"),
    ("/?case=soap", "/?court=high&case=3"),
    ("/?court=moon", "/?court=high&case=3"),
  ] {
    tab.visit(address)
    expect tab.address() == expected
  }
}

test "a bare address starts in the High Court, and then follows the latest case even if it's closed" {
  tab = open_muted("/")
  expect sitting(tab).starts_with("High Court")
  sniff(tab, "Ada")
  tab.visit("/?court=small&case=2")
  guess(tab, "Ada Bo Cleo")
  tab.visit("/")
  expect sitting(tab).starts_with("Small Claims") and sitting(tab) != "Small Claims, Case 2"
  expect tab.is_visible("10 sniffs left")
}

test "a mark that's rubbed out leaves its case on file, as the one that a bare address opens" {
  tab = open_case_two()
  sniff(tab, "Cleo")
  tab.visit(night_case)
  for _ in 0..2 { tab.click("Mark Ada not a stinker") }
  expect look_at_files(tab)[..4]
    == ["Night Court, case 594", "0 sniffs, unaided", "open", "High Court, case 2"]
  tab.visit("/")
  expect sitting(tab) == "Night Court, Case 594"
  expect tab.count(css(".marks [aria-pressed=false]")) == 24
}
