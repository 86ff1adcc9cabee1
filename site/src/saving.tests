// What becomes of moves that storage didn't take at first.
import test_tabs { css, wait }
import ./playing {
  look_at_files, open_case_two, open_muted, pick, save_warning, sitting, sniff, sniff_unsaved,
}

with test_tabs

test "once there's room, a move saves all that its tab has played, and keeps another tab's case" {
  set_time_limit(120s)
  (one, other) = (open_case_two(), open_muted("/?case=3"))
  sniff(one, "Cleo")
  sniff_unsaved(one, "Otto")
  sniff(other, "Ada")
  sniff(one, "Cleo Femi")
  pick(one, "Cleo Otto Femi")
  one.click("Accuse")
  wait(1s)
  one.click("Next case")
  sniff(one, "Ada")
  for tab in [one, other, open_case_two()] {
    tab.click("Case files")
    expect tab.texts(css(".files a"))
      == [sitting(one).replace("Case", "case"), "High Court, case 2", "High Court, case 3"]
    expect tab.texts(css(".files .muted"))
      == ["1 sniff, 0 hints", "3 sniffs, 0 hints", "1 sniff, 0 hints"]
    expect tab.texts(css(".files b")) == ["open", "proved", "open"]
    expect not tab.has_text(css("body"), "dropped")
  }
}

test "when two tabs have moved in one case, the saved moves stand, and the other tab says so" {
  set_time_limit(120s)
  (one, other) = (open_case_two(), open_case_two())
  sniff(one, "Cleo")
  sniff_unsaved(one, "Otto")
  sniff(other, "Ada")
  sniff(one, "Bo")
  wait(1m)
  for tab in [one, other, open_case_two()] {
    expect tab.texts(css(".member")) == ["C", "A", "B"]
    expect tab.has_text(css("body"), "dropped") == (tab == one)
  }

  expect one.is_visible(
    "Another tab has moved in High Court, case 2, so the moves that this tab couldn't save there were dropped."
  )
}

test "a warning that was dismissed comes back with the next move that can't be saved" {
  tab = open_case_two()
  sniff_unsaved(tab, "Cleo")
  tab.set_storage_full(true)
  sniff(tab, "Otto")
  expect tab.has_text(css("body"), save_warning)
  tab.set_storage_full(false)
  tab.click("Ask the clerk (3)")
  expect not tab.has_text(css("body"), save_warning)
  expect look_at_files(open_case_two())[1] == "2 sniffs, 1 hint"
}
