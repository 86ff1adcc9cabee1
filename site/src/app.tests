import test_tabs { css, wait }
import ./playing { open_case_two, pick, sniff }

with test_tabs

test "a sniff gives the verdict, uses up the nose and empties the booth" {
  tab = open_case_two()
  expect tab.is_disabled("Sniff")
  sniff(tab, "Ada Cleo")
  expect tab.has_text(css(".speech"), "stinks")
  sniff(tab, "Cleo Otto Femi")
  expect tab.has_text(css(".speech"), "passes")
  expect tab.texts(css(".sniffs-left")) == ["10 sniffs left"]
  expect tab.count(css(".volunteer[aria-pressed=true]")) == 0
}

test "a volunteer can be called back out of the booth" {
  tab = open_case_two()
  pick(tab, "Ada Bo Cleo Bo")
  expect tab.texts(css(".volunteer[aria-pressed=true] .name")) == ["Ada", "Cleo"]
  tab.click("Empty the booth")
  expect tab.count(css(".volunteer[aria-pressed=true]")) == 0
}

test "the booth is locked during a sniff, and a double click is one sniff" {
  tab = open_case_two()
  pick(tab, "Cleo")
  tab.double_click("Sniff")
  expect tab.is_disabled("Femi") and tab.is_disabled("Empty the booth")
  wait(5s)
  expect tab.texts(css(".sniffs-left")) == ["11 sniffs left"]
}

test "clicking at random breaks nothing" {
  set_time_limit(120s)
  open_case_two().run_random_steps(80)
}
