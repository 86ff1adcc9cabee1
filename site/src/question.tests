// Whatever another tab saves, the question before an accusation is about the notebook as it is.
import test_tabs { BrowserTab, css, wait }
import ./courts { Court }
import ./playing { name_culprits, open_muted, sniff_unsaved }

with test_tabs

const key = "deodorant-judge.cases"

// What another tab can make of case 2, in which Ada has been sniffed.
table News     | fields: Str                    | changes_notebook: Bool {
  sniff        | `"groups":[[0],[2]]`           | true
  idle_sniff   | `"groups":[[0],[0]]`           | true
  accusation   | `"groups":[[0]],"accusation":{"first":3,"second":4,"cologne":5}` | true
  hint         | `"groups":[[0]],"advised":[1]` | false
  mark         | `"groups":[[0]],"marks":[{"person":0,"role":"stinker"}]` | false
  another_case | `"groups":[[0]]`               | false
}

// Case 3 is always the latest.
fn save_of(court: Court, fields: Str) -> Text {
  start = `{"court":"` + court.name + `","number":`
  `{"files":[` + start + "2," + fields + "}," + start + `3,"groups":[[0]]}]}`
}

fn open_with_names(court: Court) -> BrowserTab {
  tab = open_muted("/?court={court.name}&case=2")
  tab.store(:local, key, `{"files":[{"court":"` + court.name + `","number":2,"groups":[[0]]}]}`)
  name_culprits(tab, "Ada Bo Cleo")
  tab
}

fn is_asking(tab: BrowserTab) -> Bool {
  wait(1s)
  tab.is_visible("Not yet")
}

test "the question goes, accusing nobody, just when its case gets a sniff or is closed" {
  set_time_limit(120s)
  (court, news, is_heard) = (each(Court.all), each(News.all), each(true, false))
  tab = open_with_names(court)
  tab.click("Accuse")
  save = save_of(court, news.fields)
  tab.store(:local, key, save, is_heard: is_heard)

  // A tab that was frozen can't know until it's answered.
  expect is_asking(tab) == not (news.changes_notebook and is_heard)
  if is_asking(tab) {
    tab.click(if court == :night { "Accuse them" } else { "Accuse anyway" })
  }

  expect (tab.stored(:local, key) == save) == news.changes_notebook
  if news is :sniff | :idle_sniff {
    expect tab.texts(css(".seat strong")) == ["Ada", "Bo", "Cleo"] and tab.count(css(".inked")) == 2
  } else {
    expect tab.count(css(".stamp")) == 1
  }
}

test "a tab that missed a change asks nothing about the notebook that it had" {
  news = each(News.all)
  tab = open_with_names(:small)
  tab.store(:local, key, save_of(:small, news.fields), is_heard: false)
  tab.click("Accuse")
  expect is_asking(tab) == not news.changes_notebook
}

test "the question goes when an unsaved sniff is dropped, even if another takes its place" {
  tab = open_with_names(:small)
  tab.click("Test a group")
  sniff_unsaved(tab, "Bo")
  tab.click("Name the culprits")
  tab.click("Accuse")
  expect is_asking(tab)
  tab.store(:local, key, save_of(:small, each(News.sniff, News.hint).fields))
  expect not is_asking(tab) and tab.count(css(".stamp")) == 0
}
