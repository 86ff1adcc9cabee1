import test_tabs { BrowserTab, css, wait }
import ./case_file { CaseFile }
import ./playing { open_case_two, pick, sniff }
import ./test_saves { ada_alone, store_files }

with test_tabs

fn scene(tab: BrowserTab) -> Text { tab.attribute(css(".stage"), "aria-label") else "" }

test "the judge sniffs, and then winces at the group that was sent in" {
  tab = open_case_two()
  pick(tab, "Cleo Ada")
  expect scene(tab) == "The judge is waiting. In the booth: Ada and Cleo."
  tab.click("Sniff")
  expect scene(tab) == "The judge is sniffing. In the booth: Ada and Cleo."
  wait(2s)
  expect scene(tab) == "The judge is wincing. In the booth: Ada and Cleo."
  expect tab.count(css(".occupant")) == 2 and tab.texts(css(".sign")) == ["stinks"]
  pick(tab, "Bo")
  expect scene(tab) == "The judge is waiting. In the booth: Bo."
}

test "each stink gets a new reaction" {
  tab = open_case_two()
  for mood in ["wincing", "gagging", "fainting", "wincing"] {
    sniff(tab, "Otto")
    expect tab.count(css(".judge.{mood}")) == 1
  }
}

fn reaction_to(names: Str, browser: Str) -> (Text, Text?) {
  tab = open_case_two(browser: browser)
  sniff(tab, names)
  (tab.texts(css(".speech")).join(""), tab.attribute(css(".judge"), "class"))
}

test "the acting gives away nothing but the verdict" {
  fresh = reaction_to("Ada Bo", "first")
  one_stinker = reaction_to("Ada Cleo", "second")
  expect reaction_to("Cleo Femi", "third") == fresh
  expect reaction_to("Otto Cleo", "fourth") == one_stinker
  expect fresh != one_stinker
}

test "a group that another tab beat to the last sniff isn't told that it stinks" {
  set_time_limit(120s)
  (one, other) = (open_case_two(), open_case_two())
  for _ in 0..11 { sniff(one, "Ada") }
  pick(one, "Cleo")
  pick(other, "Bo")
  one.click("Sniff")
  wait(100ms)
  other.click("Sniff")
  wait(3s)
  expect one.texts(css(".speech strong")) == ["It stinks!"]
  expect other.texts(css(".speech strong")) == ["By dose is fidished."]
}

test "with two tabs on a case, each one's judge acts out only the verdict on its own group" {
  set_time_limit(120s)
  (sniffs_left, gap) = (each(1, 2), each(100ms, 1400ms))
  (first, second) =
    each((("Cleo", "stinks"), ("Bo", "passes")), (("Bo", "passes"), ("Cleo", "stinks")))
  (one, other) = (open_case_two(), open_case_two())
  store_files(one, [CaseFile { number: 2, groups: ada_alone(12 - sniffs_left) }])
  pick(one, first.0)
  pick(other, second.0)
  one.click("Sniff")
  wait(gap)
  other.click("Sniff")
  var acted = 0
  for _ in 0..4 {
    wait(500ms)
    for (tab, (name, verdict)) in [(one, first), (other, second)] {
      if tab.count(css(".air")) == 0 { continue }
      acted += 1
      expect scene(tab).ends_with("In the booth: {name}.") and tab.texts(css(".sign")) == [verdict]
    }
  }

  expect acted > 0 and (other.count(css(".air")) > 0) == (sniffs_left == 2)
}
