import test_tabs { BrowserTab, css, wait }
import ./playing { open_case_two, pick }

with test_tabs

fn type_keys(tab: BrowserTab, keys: Str) {
  for key in keys.words() { tab.press(key) }
}

test "a whole case can be played by initials and Enter" {
  tab = open_case_two()
  for keys in ["c enter", "a b backspace o enter", "t c f t enter"] {
    type_keys(tab, keys)
    wait(2s)
  }

  expect tab.texts(css(".inked .member")) == ["C", "O", "C", "F"]
  type_keys(tab, "c o f enter")
  expect tab.texts(css(".stamp")) == ["proved"]
}

test "keys do nothing during a sniff, behind a dialog or with Ctrl held" {
  tab = open_case_two()
  tab.click("How to play")
  type_keys(tab, "a escape ctrl+b")
  pick(tab, "Cleo")
  tab.click("Sniff")
  type_keys(tab, "f backspace")
  wait(2s)
  expect tab.texts(css(".member")) == ["C"]
}

test "neither a second Enter nor Escape gets a guess past the warning" {
  tab = open_case_two()
  tab.click("Name the culprits")
  type_keys(tab, "a b c enter")
  expect tab.is_visible("Accuse without proof?")
  type_keys(tab, each("enter", "escape"))
  expect tab.count(css(".stamp")) == 0 and tab.is_enabled("Accuse")
}
