// The Night Court, where the page has to keep to itself what the sniffs imply.
import test_tabs { BrowserTab, css }
import ./case_file { CaseFile }
import ./playing { name_culprits, night_case, open_muted, pick, sniff, sniff_booth }
import ./smell { Person }
import ./test_saves { ada_alone, store_files }

with test_tabs

// Everything that shows a deduction in the other courts.
const aids = ".remaining, .left, .findings, .shortlist, .odds, .finding, .legend, .forecast, .cleared, .objection, td.cologne"

fn question(tab: BrowserTab) -> Text { tab.texts(css("dialog h2, dialog p")).join(" ") }

test "proof goes unremarked until the accusation, and then the full notebook appears" {
  set_time_limit(120s)
  tab = open_muted(night_case)
  expect tab.count(css(aids)) == 0 and not tab.screen().contains("Ask the clerk")
  for names in ["Cleo", "Edie", "Cleo Femi"] { sniff(tab, names) }
  expect tab.texts(css("td.verdict")) == ["stinks", "stinks", "passes"]
  expect tab.is_visible("8 sniffs left") and tab.is_visible("Sniff")
  expect tab.texts(css(".speech span"))
    == ["Either they are all fresh, or the cologne is covering for someone."]

  tab.click("Name the culprits")
  for names in ["Ada Bo Dev", "Cleo Edie Femi"] {
    pick(tab, names)
    expect tab.count(css(aids)) == 0
    tab.click("Accuse")
    expect question(tab) == "Is that your final answer? You get only one accusation."
    tab.click("Not yet")
    pick(tab, names)
  }

  pick(tab, "Cleo Edie Femi")
  tab.click("Accuse")
  tab.click("Accuse them")
  expect tab.texts(css(".stamp")) == ["proved"]
  expect tab.texts(css("td.left")) == ["110", "10", "1"]
  expect tab.texts(css(".findings dd"))
    == ["Ada, Bo, Dev, Gus, Hana, Ivan, Juno, Kofi and Lola", "Cleo and Edie", "Femi"]
  tab.click("Challenge a friend")
  expect (tab.copied() else "").starts_with(
    "The Deodorant Judge, Night Court, case 594: proved (3 sniffs, unaided)"
  )
}

test "a coin toss gets the same words from the judge, and is then reported as lucky" {
  tab = open_muted(night_case)
  for names in ["Cleo", "Edie", "Cleo Femi Gus"] { sniff(tab, names) }
  expect tab.texts(css(".speech span"))
    == ["Either they are all fresh, or the cologne is covering for someone."]
  name_culprits(tab, "Cleo Edie Femi")
  tab.click("Accuse")
  tab.click("Accuse them")
  expect tab.texts(css(".stamp")) == ["lucky"]
  expect tab.texts(css(".remaining")) == ["2 explanations left"]
  expect tab.is_visible("For all you knew, Cleo and Edie stink, and Gus wears the cologne.")
}

// All that the page shows or reads out, apart from the initials in the grid, and its shape.
fn impression(tab: BrowserTab) -> (Text, List<Int>) {
  words = tab.screen().words().list().filter(word => word.size > 1).join(" ")
  shape = ["*", "[class]", ":disabled", "[aria-describedby]", "[data-tip]", aids]
  ("{tab.title()} {words}", shape.map(selector => tab.count(css(selector))))
}

// Plays on from these groups, and notes what the page is like at each step.
fn impressions(groups: [List<Person>], browser: Str) -> List<(Text, List<Int>)> {
  tab = open_muted(night_case, browser: browser)
  store_files(tab, [CaseFile { court: :night, number: 594, groups }])
  pick(tab, "Edie")
  var seen: List<(Text, List<Int>)> = [impression(tab)]
  sniff_booth(tab)
  seen.push(impression(tab))
  name_culprits(tab, "Cleo Edie Femi")
  seen.push(impression(tab))
  pick(tab, "Cleo Ada")
  seen.push(impression(tab))
  tab.click("Accuse")
  seen.push(impression(tab))
  tab.click("Not yet")
  tab.click("Case files")
  seen.push(impression(tab))
  seen
}

test "sniffs that prove the case look just like sniffs with the same verdicts that prove little" {
  set_time_limit(120s)

  // With eight more groups, the sniff that settles it is the judge's last.
  padding = ada_alone(each(0, 8))
  telling: List<List<Person>> = [[2], [2, 5]]
  idle: List<List<Person>> = [[4], [10, 11]]
  expect impressions(telling + padding, "first") == impressions(idle + padding, "second")
}

test "clicking at random in the Night Court breaks nothing" {
  set_time_limit(120s)
  open_muted(night_case).run_random_steps(60)
}

test "the judge's last words don't say that a guess is needed" {
  tab = open_muted(night_case)
  for _ in 0..11 { sniff(tab, "Ada") }
  expect tab.texts(css(".speech span")) == ["And that was my last sniff. Name the culprits."]
}
