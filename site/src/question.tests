// The question before an accusation: when it's asked, and that it's always about the case on the
// screen and its notebook as it stands.
import test_tabs { BrowserTab, css, wait }
import ./case_file { CaseFile, Mark }
import ./courts { Court }
import ./playing {
  assessed, choose, guess, look_at_files, name_culprits, night_case, open_case_two, open_muted,
  pick, sitting, sniff, sniff_unsaved, type_keys,
}
import ./smell { Explanation }
import ./test_saves { ada_alone, save_of, store_files, store_text, stored_text }

with test_tabs

test "backing out of a guess keeps the case, the names and the half-filled booth" {
  tab = open_case_two()
  pick(tab, "Gus Hana")
  name_culprits(tab, "Cleo Otto Femi")
  tab.click("Accuse")
  tab.click("Not yet")
  expect tab.texts(css(".seat strong")) == ["Cleo", "Otto", "Femi"]
  tab.click("Test a group")
  expect tab.texts(css(".volunteer[aria-pressed=true] .name")) == ["Gus", "Hana"]
}

test "proof leads straight to the accusation, which needs no second thought" {
  tab = open_case_two()
  for names in ["Cleo", "Otto", "Cleo Femi"] { sniff(tab, names) }
  expect tab.has_text(css(".speech"), "One explanation is left.")
  pick(tab, "Otto Cleo Femi")
  expect assessed(tab) == "No other explanation fits. You have proof."
  tab.click("Accuse")
  expect tab.texts(css(".speech strong")) == ["Guilty, and proved!"]
}

test "names that contradict a solved notebook get a warning" {
  tab = open_case_two()
  for names in ["Cleo", "Otto", "Cleo Femi"] { sniff(tab, names) }
  pick(tab, "Otto Cleo Gus")
  tab.click("Accuse")
  expect tab.is_visible("That can't be right: it doesn't fit sniff 3. You get only one accusation.")
  tab.click("Not yet")
  pick(tab, "Femi")
  tab.click("Accuse")
  expect tab.texts(css(".stamp")) == ["proved"]
}

test "neither a second Enter nor Escape gets a guess past the warning" {
  tab = open_case_two()
  tab.click("Name the culprits")
  type_keys(tab, "a b c enter")
  expect tab.is_visible("Accuse without proof?")
  type_keys(tab, each("enter", "escape"))
  expect tab.count(css(".stamp")) == 0 and tab.is_enabled("Accuse")
}

test "going back drops an unconfirmed accusation, so it's made in neither case" {
  tab = open_case_two()
  tab.click("Case files")
  tab.click("Start a new case")
  name_culprits(tab, "Ada Bo Cleo")
  tab.click("Accuse")
  expect tab.is_visible("Accuse anyway")
  tab.back()
  expect not tab.is_visible("Accuse anyway")
  expect tab.texts(css(".case-number")) == ["Case 2"] and tab.is_visible("12 sniffs left")
  tab.forward()
  expect tab.is_visible("12 sniffs left")
}

test "going back to another court drops an unconfirmed accusation, even with both noses spent" {
  set_time_limit(120s)
  tab = open_case_two()
  spent = CaseFile { court: :high, number: 2, groups: ada_alone(12) }
  store_files(tab, [spent, CaseFile { ..spent, court: :small }])
  choose(tab, "Small Claims")
  pick(tab, "Bo Cleo Dev")
  tab.click("Accuse")
  expect tab.is_visible("Accuse anyway")
  tab.back()
  expect not tab.is_visible("Accuse anyway")
  expect sitting(tab) == "High Court, Case 2" and tab.count(css(".stamp")) == 0
  tab.forward()
  expect sitting(tab) == "Small Claims, Case 2" and tab.count(css(".stamp")) == 0
}

// Leaves the question before an accusation up, on names that a sniff of Cleo rules out.
fn ask_question(tab: BrowserTab) {
  name_culprits(tab, "Ada Bo Cleo")
  tab.click("Accuse")
  expect tab.is_visible("Not yet")
}

test "the question stays through another tab's hint, and goes at its sniff" {
  (one, other) = (open_case_two(), open_case_two())
  ask_question(one)
  other.click("Ask the clerk (3)")
  wait(1s)
  expect one.is_visible("Accuse without proof?")
  other.click("Empty the booth")
  sniff(other, "Cleo")
  expect not one.is_visible("Accuse without proof?") and one.count(css(".stamp")) == 0
  expect one.texts(css(".seat strong")) == ["Ada", "Bo", "Cleo"]
  expect assessed(one) == "That can't be right: it doesn't fit sniff 1."
}

test "the Night Court's question stays through another tab's mark, and goes at its sniff" {
  (one, other) = (open_muted(night_case), open_muted(night_case))
  ask_question(one)
  other.click("Mark Ada not a stinker")
  wait(1s)
  expect one.is_visible("Is that your final answer?")
  sniff(other, "Cleo")
  expect not one.is_visible("Is that your final answer?") and one.count(css(".stamp")) == 0
  expect one.texts(css(".seat strong")) == ["Ada", "Bo", "Cleo"]
}

test "the question goes when another tab closes the case, which then stays in its place on file" {
  (one, other) = (open_case_two(), open_case_two())
  ask_question(one)
  guess(other, "Dev Edie Femi")
  other.visit("/?case=3")
  sniff(other, "Ada")
  expect one.texts(css(".stamp")) == ["wrong"] and not one.is_visible("Not yet")
  expect look_at_files(one).first() == "High Court, case 3"
  one.click("High Court. Choose another court")
  one.click("High Court")
  expect sitting(one) == "High Court, Case 3"
}

test "a second tab can't overturn an accusation" {
  (one, other) = (open_case_two(), open_case_two())
  name_culprits(other, "Cleo Otto Femi")
  other.click("Accuse")
  guess(one, "Ada Bo Cleo")
  expect not other.is_visible("Accuse anyway")
  expect one.texts(css(".stamp")) == ["wrong"] and other.texts(css(".stamp")) == ["wrong"]
}

// Ada has been sniffed in case 2.
fn begun(court: Court) -> CaseFile { CaseFile { court, number: 2, groups: [[0]] } }

// What another tab can do next.
table News     | changes_notebook: Bool {
  sniff        | true
  idle_sniff   | true
  accusation   | true
  hint         | false
  mark         | false
  another_case | false
}

// Case 3 is always the latest.
fn save_after(news: News, court: Court) -> Text {
  var file = begun(court)
  match news {
    :sniff => file.groups.push([2])
    :idle_sniff => file.groups.push([0])
    :accusation => file.accusation = Explanation { first: 3, second: 4, cologne: 5 }
    :hint => file.advised.push(1)
    :mark => file.marks.push(Mark { person: 0, role: :stinker })
    :another_case => {}
  }

  save_of([file, CaseFile { court, number: 3, groups: [[0]] }])
}

fn open_with_names(court: Court) -> BrowserTab {
  tab = open_muted("/?court={court.name}&case=2")
  store_files(tab, [begun(court)])
  name_culprits(tab, "Ada Bo Cleo")
  tab
}

fn is_asking(tab: BrowserTab) -> Bool {
  wait(1s)
  tab.is_visible("Not yet")
}

test "the question goes, accusing nobody, just when its case gets a sniff or is closed" {
  set_time_limit(120s)
  (court, news, is_heard) = (each(Court.all), each(News.all), each(true, false))
  tab = open_with_names(court)
  tab.click("Accuse")
  save = save_after(news, court)
  store_text(tab, save, is_heard: is_heard)

  // A tab that was frozen can't know until it's answered.
  expect is_asking(tab) == not (news.changes_notebook and is_heard)
  if is_asking(tab) {
    tab.click(if court == :night { "Accuse them" } else { "Accuse anyway" })
  }

  expect (stored_text(tab) == save) == news.changes_notebook
  if news is :sniff | :idle_sniff {
    expect tab.texts(css(".seat strong")) == ["Ada", "Bo", "Cleo"] and tab.count(css(".inked")) == 2
  } else {
    expect tab.count(css(".stamp")) == 1
  }
}

test "a tab that missed a change asks nothing about the notebook that it had" {
  news = each(News.all)
  tab = open_with_names(:small)
  store_text(tab, save_after(news, :small), is_heard: false)
  tab.click("Accuse")
  expect is_asking(tab) == not news.changes_notebook
}

test "the question goes when an unsaved sniff is dropped, even if another takes its place" {
  tab = open_with_names(:small)
  tab.click("Test a group")
  sniff_unsaved(tab, "Bo")
  tab.click("Name the culprits")
  tab.click("Accuse")
  expect is_asking(tab)
  store_text(tab, save_after(each(News.sniff, News.hint), :small))
  expect not is_asking(tab) and tab.count(css(".stamp")) == 0
}
