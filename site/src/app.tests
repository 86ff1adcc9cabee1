import test_tabs { css, wait }
import ./playing { name_culprits, open_case_two, pick, sniff }

with test_tabs

test "a sniff gives the verdict, uses up the nose and empties the booth" {
  tab = open_case_two()
  expect tab.is_disabled("Sniff")
  sniff(tab, "Ada Cleo")
  expect tab.has_text(css(".speech"), "stinks")
  sniff(tab, "Cleo Otto Femi")
  expect tab.has_text(css(".speech"), "passes")
  expect tab.texts(css(".sniffs-left")) == ["10 sniffs left"]
  expect tab.count(css(".volunteer[aria-pressed=true]")) == 0
}

test "a volunteer can be called back out of the booth" {
  tab = open_case_two()
  pick(tab, "Ada Bo Cleo Bo")
  expect tab.texts(css(".volunteer[aria-pressed=true] .name")) == ["Ada", "Cleo"]
  tab.click("Empty the booth")
  expect tab.count(css(".volunteer[aria-pressed=true]")) == 0
}

test "the booth is locked during a sniff, and a double click is one sniff" {
  tab = open_case_two()
  pick(tab, "Cleo")
  tab.double_click("Sniff")
  expect tab.is_disabled("Femi") and tab.is_disabled("Empty the booth")
  wait(5s)
  expect tab.texts(css(".sniffs-left")) == ["11 sniffs left"]
}

test "on a phone, the judge, every volunteer and the Sniff button are in view together" {
  set_time_limit(120s)
  tab = open_case_two()
  tab.resize(375, 740)
  pick(tab, "Tariq")
  last = tab.bounding_box("Tariq")
  expect last.y + last.height <= tab.bounding_box(css(".action-bar")).y
  expect tab.bounding_box(css(".stage")).y >= 0.0
  expect not tab.overflows_horizontally(css("html"))
}

test "at 1366 by 768, both sheets end on the screen while accusing" {
  set_time_limit(120s)
  tab = open_case_two()
  tab.resize(1366, 768)

  // Six explanations make the longest shortlist, and so the tallest notebook.
  for names in ["Cleo", "Otto", "Cleo Femi Gus Hana Ivan Juno Kofi"] { sniff(tab, names) }
  name_culprits(tab, "Ada Bo Dev")
  expect tab.count(css(".shortlist li")) == 6
  expect tab.bounding_box(css(".masthead")).y == 0.0
  expect tab.bounding_boxes(css(".sheet")).map(it => it.y + it.height < 768.0) == [true, true]
}

test "clicking at random breaks nothing" {
  set_time_limit(120s)
  open_case_two().run_random_steps(80)
}
