import test_tabs { BrowserTab, css, wait }
import ./playing {
  name_culprits, night_case, open_case_two, open_muted, open_on_screen, pick, sniff,
}

with test_tabs

const marked = ".marks [aria-pressed=true]"

fn is_marked(tab: BrowserTab, words: Str) -> Bool {
  tab.attribute("Mark {words}", "aria-pressed") == "true"
}

test "mistaken marks are free, are saved with their case, and restrict nothing" {
  set_time_limit(120s)
  tab = open_muted(night_case)
  tab.click("Mark Cleo not a stinker")
  tab.click("Mark Cleo not the cologne")
  expect tab.count(css(".occupant, .member, .cleared")) == 0
    and not tab.screen().contains("Cleared")
  tab.visit("/?court=night&case=595")
  expect tab.count(css(".marks button")) == 24 and tab.count(css(marked)) == 0
  tab.visit(night_case)
  expect is_marked(tab, "Cleo not a stinker") and is_marked(tab, "Cleo not the cologne")
  expect tab.count(css(marked)) == 2 and tab.is_visible("11 sniffs left")
  for names in ["Cleo", "Edie", "Cleo Femi"] { sniff(tab, names) }
  name_culprits(tab, "Cleo Edie Femi")
  tab.click("Mark Ada not the cologne")
  tab.click("Accuse")
  tab.click("Accuse them")
  expect tab.texts(css(".stamp")) == ["proved"] and tab.count(css(".marks")) == 0
  tab.press("1")
  tab.press("b")
  expect tab.texts(css(".fixed-marks"))
    == ["You penciled “not a stinker” on Cleo.", "You penciled “not the cologne” on Ada and Cleo."]
}

test "a mark is made and rubbed out from the keyboard, which picks nobody" {
  tab = open_muted(night_case)
  for key in "1 c 2 l 2 c 2 c 1 m".words() { tab.press(key) }
  expect is_marked(tab, "Cleo not a stinker") and is_marked(tab, "Lola not the cologne")
  tab.press_in("Mark Cleo not a stinker", each("space", "enter"))
  expect not is_marked(tab, "Cleo not a stinker") and tab.count(css(marked)) == 1
  expect tab.count(css(".occupant")) == 0
}

test "a mark is made and rubbed out by touch" {
  set_time_limit(120s)
  tab = open_on_screen(night_case, 390, 800)
  for is_on in [true, false] {
    tab.tap("Mark Gus not the cologne")
    expect is_marked(tab, "Gus not the cologne") == is_on and tab.count(css(".occupant")) == 0
  }
}

test "two tabs keep each other's marks, even in the middle of a sniff" {
  (one, other) = (open_muted(night_case), open_muted(night_case))
  pick(one, "Cleo")
  one.click("Sniff")
  other.click("Mark Ada not a stinker")
  one.click("Mark Bo not a stinker")
  wait(2s)
  for tab in [one, other] {
    expect tab.count(css(marked)) == 2 and tab.is_visible("10 sniffs left")
  }
}

test "the other courts have no pencil" {
  tab = open_case_two()
  for key in ["1", "c"] { tab.press(key) }
  expect tab.count(css(".marks, .mark-legend")) == 0 and tab.texts(css(".member")) == ["C"]
}
