import test_tabs { css, wait }
import ./playing {
  guess, listed, look_at_files, night_case, open_case_two, open_muted, pick, small_case, sniff,
}

with test_tabs

test "a hint puts a case on file, with every explanation left" {
  tab = open_case_two()
  expect look_at_files(tab) == []
  tab.click("Ask the clerk (3)")
  expect look_at_files(tab)
    == ["High Court, case 2", "0 sniffs, 1 hint", "3,420 explanations left", "open"]
}

test "the count changes with the verdict, and is the same after a reload" {
  tab = open_case_two()
  pick(tab, "Cleo")
  tab.click("Sniff")
  wait(2s)
  for _ in 0..2 {
    expect look_at_files(tab)
      == ["High Court, case 2", "1 sniff, 0 hints", "342 explanations left", "open"]
    tab.reload()
  }
}

test "one explanation is ready to accuse, but isn't tallied until the case is closed" {
  tab = open_muted(small_case)
  for names in ["Cleo", "Edie", "Cleo Femi"] { sniff(tab, names) }
  tab.click("Case files")
  expect listed(tab)
    == ["Small Claims, case 195", "3 sniffs, 0 hints", "1 explanation left", "ready to accuse"]
  expect tab.texts(css(".tally b")) == List.filled(12, "0")
  tab.click("Close")
  pick(tab, "Cleo Edie Femi")
  tab.click("Accuse")
  expect look_at_files(tab) == ["Small Claims, case 195", "3 sniffs, 0 hints", "proved"]
}

test "a spent nose is out of sniffs, unless one explanation is left" {
  (last, count, status) = each(
    ("Cleo Femi", "1 explanation left", "ready to accuse"),
    ("Cleo Femi Gus", "2 explanations left", "out of sniffs"),
  )

  tab = open_muted(small_case)
  for _ in 0..8 { sniff(tab, "Cleo") }
  for names in ["Edie", last] { sniff(tab, names) }
  expect tab.is_visible("0 sniffs left")
  expect look_at_files(tab) == ["Small Claims, case 195", "10 sniffs, 0 hints", count, status]
}

test "a Night Court case has no count, and isn't called ready even with proof" {
  tab = open_muted(night_case)
  for names in ["Cleo", "Edie", "Cleo Femi"] { sniff(tab, names) }
  expect look_at_files(tab) == ["Night Court, case 594", "3 sniffs, unaided", "open"]
  for _ in 0..8 { sniff(tab, "Ada") }
  expect look_at_files(tab) == ["Night Court, case 594", "11 sniffs, unaided", "out of sniffs"]
  pick(tab, "Cleo Edie Femi")
  tab.click("Accuse")
  tab.click("Accuse them")
  expect look_at_files(tab) == ["Night Court, case 594", "11 sniffs, unaided", "proved"]
}

test "on a phone, a long row takes two lines and nothing is cut off" {
  set_time_limit(120s)
  tab = open_muted("/?court=county&case=99999")
  tab.resize(390, 800)
  for _ in 0..11 { sniff(tab, "Ada") }
  expect tab.texts(css("td.verdict")) == List.filled(11, "passes")
  tab.click("Case files")
  expect listed(tab)
    == ["County Court, case 99999", "11 sniffs, 0 hints", "550 explanations left", "out of sniffs"]
  expect not tab.overflows_horizontally(css("html, dialog, .files, .files li, .files li > *"))
  row = tab.bounding_box(css(".files li"))
  expect row.x >= 0.0 and row.x + row.width <= 390.0 and row.height < 75.0
  tab.click("Close")
  guess(tab, "Ada Bo Cleo")
  expect look_at_files(tab) == ["County Court, case 99999", "11 sniffs, 0 hints", "wrong"]
}
