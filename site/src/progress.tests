import test_tabs { css, wait }
import ./playing {
  listed, look_at_files, night_case, open_case_two, open_muted, pick, small_case, sniff,
}
import ./smell { everyone }
import ./test_saves { save_of, store_text, stored_text }

with test_tabs

test "a case has a title before it's on file, and a hint files it with every explanation left" {
  tab = open_case_two()
  expect tab.title() == "3,420 left · High Court, case 2 · The Deodorant Judge"
  expect look_at_files(tab) == []
  tab.click("Ask the clerk (3)")
  expect look_at_files(tab)
    == ["High Court, case 2", "0 sniffs, 1 hint", "3,420 explanations left", "open"]
}

test "the count changes with the verdict, and is the same after a reload" {
  tab = open_case_two()
  pick(tab, "Cleo")
  tab.click("Sniff")
  wait(1s)
  expect tab.title().starts_with("3,420 left")
  wait(1s)
  for _ in 0..2 {
    expect tab.title() == "342 left · High Court, case 2 · The Deodorant Judge"
    expect look_at_files(tab)
      == ["High Court, case 2", "1 sniff, 0 hints", "342 explanations left", "open"]
    tab.reload()
  }
}

test "one explanation is ready to accuse, but isn't tallied until the case is closed" {
  tab = open_muted(small_case)
  for (names, news) in [("Cleo", "42 left"), ("Edie", "6 left"), ("Cleo Femi", "Ready to accuse")] {
    sniff(tab, names)
    expect tab.title() == "{news} · Small Claims, case 195 · The Deodorant Judge"
  }

  tab.click("Case files")
  expect listed(tab)
    == ["Small Claims, case 195", "3 sniffs, 0 hints", "1 explanation left", "ready to accuse"]
  expect tab.texts(css(".tally b")) == List.filled(12, "0")
  tab.click("Close")
  pick(tab, "Cleo Edie Femi")
  tab.click("Accuse")
  expect look_at_files(tab) == ["Small Claims, case 195", "3 sniffs, 0 hints", "proved"]
  expect tab.title() == "Proved · Small Claims, case 195 · The Deodorant Judge"
}

test "a spent nose is out of sniffs, unless one explanation is left" {
  (last, count, status, news, outcome) = each(
    ("Cleo Femi", "1 explanation left", "ready to accuse", "Ready to accuse", "Proved"),
    ("Cleo Femi Gus", "2 explanations left", "out of sniffs", "Out of sniffs", "Lucky"),
  )

  tab = open_muted(small_case)
  for _ in 0..8 { sniff(tab, "Cleo") }
  for names in ["Edie", last] { sniff(tab, names) }
  expect tab.is_visible("0 sniffs left")
  expect look_at_files(tab) == ["Small Claims, case 195", "10 sniffs, 0 hints", count, status]
  expect tab.title() == "{news} · Small Claims, case 195 · The Deodorant Judge"
  pick(tab, "Cleo Edie Femi")
  tab.click("Accuse")
  if outcome == "Lucky" { tab.click("Accuse anyway") }
  expect tab.title() == "{outcome} · Small Claims, case 195 · The Deodorant Judge"
}

test "a Night Court case has no count, and isn't called ready even with proof" {
  tab = open_muted(night_case)
  for names in ["Cleo", "Edie", "Cleo Femi"] { sniff(tab, names) }
  expect look_at_files(tab) == ["Night Court, case 594", "3 sniffs, unaided", "open"]
  expect tab.title() == "Open · Night Court, case 594 · The Deodorant Judge"
  for _ in 0..8 { sniff(tab, "Ada") }
  expect look_at_files(tab) == ["Night Court, case 594", "11 sniffs, unaided", "out of sniffs"]
  expect tab.title() == "Out of sniffs · Night Court, case 594 · The Deodorant Judge"
  pick(tab, "Cleo Edie Femi")
  tab.click("Accuse")
  tab.click("Accuse them")
  expect look_at_files(tab) == ["Night Court, case 594", "11 sniffs, unaided", "proved"]
  expect tab.title() == "Proved · Night Court, case 594 · The Deodorant Judge"
}

test "the title and the row follow another tab, and the title follows a change of court and Back" {
  (one, other) = (open_case_two(), open_case_two())
  sniff(one, "Cleo")
  other.click("Case files")
  sniff(one, "Otto")
  expect one.title().starts_with("18 left") and other.title().starts_with("18 left")
  expect listed(other)
    == ["High Court, case 2", "2 sniffs, 0 hints", "18 explanations left", "open"]
  one.click("High Court. Choose another court")
  one.click("Small Claims")
  expect one.title().starts_with("168 left · Small Claims")
  one.back()
  expect one.title().starts_with("18 left · High Court, case 2")
}

test "a thousand open cases are counted as their own pages are, and looking changes none" {
  set_time_limit(120s)
  groups = everyone()[..12].map(person => List.filled(1, person))
  saved = save_of(List.filled_by(1000, at => CaseFile { number: 101 + at, groups }))
  tab = open_case_two()
  store_text(tab, saved)
  tab.click("Case files")
  counts = tab.texts(css(".files .count")).reversed()
  expect counts.size == 1000
  for at in 0..1000 by 199 {
    tab.visit("/?case={101 + at}")
    expect tab.texts(css(".remaining")) == [counts[at]]
  }

  expect stored_text(tab) == saved
}
