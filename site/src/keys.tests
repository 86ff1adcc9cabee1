import test_tabs { css, wait }
import ./playing { open_case_two, pick, type_keys }

with test_tabs

test "a whole case can be played by initials and Enter" {
  tab = open_case_two()
  for keys in ["c enter", "a b backspace o enter", "t c f t enter"] {
    type_keys(tab, keys)
    wait(2s)
  }

  expect tab.texts(css(".inked .member")) == ["C", "O", "C", "F"]
  type_keys(tab, "c o f enter")
  expect tab.texts(css(".stamp")) == ["proved"]
}

test "keys do nothing during a sniff, behind a dialog or with Ctrl held" {
  tab = open_case_two()
  tab.click("How to play")
  type_keys(tab, "a escape ctrl+b")
  pick(tab, "Cleo")
  tab.click("Sniff")
  type_keys(tab, "f backspace")
  wait(2s)
  expect tab.texts(css(".member")) == ["C"]
}
