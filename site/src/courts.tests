import test_tabs { css, wait }
import ./cast { name_of }
import ./playing { open_muted, pick, sitting, small_case, sniff, tally_of }

fn roll_call(court: Court) -> (Int, Text?) {
  (court.volunteers().size, court.volunteers().last().map(name_of))
}

expect roll_call(:small) == (8, some("Hana"))
expect roll_call(:county) == (12, some("Lola"))
expect roll_call(:high) == (20, some("Tariq"))
expect roll_call(:night) == (12, some("Lola"))

test "a Small Claims case starts with eight volunteers, and the others' keys do nothing"
    with test_tabs {
  tab = open_muted(small_case)
  expect tab.texts(css(".volunteer .name")).join(" ") == "Ada Bo Cleo Dev Edie Femi Gus Hana"
  expect tab.texts(css("th[abbr]")).join("") == "ABCDEFGH" and tab.count(css("tbody tr")) == 10
  expect tab.texts(css(".sniffs-left, .remaining")) == ["10 sniffs left", "168 explanations left"]
  expect tab.count(css(".nose-meter path")) == 10
  expect tab.texts(css(".odds.stinker")) == List.filled(8, "Stinker 25%")
  expect tab.texts(css(".odds.cologne")) == List.filled(8, "Cologne 13%")
  expect tab.has_text(css(".speech"), "Two of the eight stink.")
  for key in "a i b t c".words() { tab.press(key) }
  expect tab.attribute(css(".stage"), "aria-label")
    == "The judge is waiting. In the booth: Ada, Bo and Cleo."
  expect tab.texts(css(".branches b")) == ["75", "93"]
}

// This is the example in README.md.
test "a Small Claims case is proved, shared and followed by another" with test_tabs {
  tab = open_muted(small_case)
  for names in ["Cleo", "Edie", "Cleo Femi"] { sniff(tab, names) }
  expect tab.texts(css("td.verdict, td.left")) == ["stinks", "42", "stinks", "6", "passes", "1"]
  expect tab.texts(css(".findings dd")) == ["Ada, Bo, Dev, Gus and Hana", "Cleo and Edie", "Femi"]
  pick(tab, "Cleo Edie Femi")
  tab.click("Accuse")
  expect tab.texts(css(".stamp")) == ["proved"]
  expect tab.texts(css(".reasons p"))[..2] == [
    "Cleo and Edie stink, and Femi wears the cologne.",
    "You proved it in 3 sniffs. No other explanation fits them.",
  ]
  tab.click("Challenge a friend")
  [headline, _, link] = (tab.copied() else "").lines() else panic("it has three lines")
  expect headline == "The Deodorant Judge, Small Claims, case 195: proved (3 sniffs, 0 hints)"
  expect link.starts_with("http") and link.ends_with(small_case)
  wait(1s)
  tab.click("Next case")
  expect sitting(tab).starts_with("Small Claims") and tab.is_visible("10 sniffs left")
  tab.click("Case files")
  expect tally_of(tab, "Small Claims") == ["1", "0", "0"]
  expect tab.texts(css(".tally b")).count(it => it != "0") == 1
}

test "the County Court has no twelfth sniff, even from a second tab" with test_tabs {
  set_time_limit(120s)
  (one, other) = (open_muted("/?court=county&case=2"), open_muted("/?court=county&case=2"))
  expect one.texts(css(".remaining")) == ["660 explanations left"]
  pick(other, "Ada Bo Cleo Dev")
  expect other.texts(css(".branches b")) == ["272", "388"]
  for _ in 0..10 { sniff(one, "Ada") }
  pick(one, "Ada")
  one.click("Sniff")
  wait(100ms)
  other.click("Sniff")
  wait(3s)
  for tab in [one, other] {
    expect tab.is_visible("0 sniffs left") and tab.is_disabled("Test a group")
    expect tab.texts(css(".member")) == List.filled(11, "A")
  }
}
