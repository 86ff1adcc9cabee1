// Whatever another tab saves, the question before an accusation is about the notebook as it is.
import test_tabs { BrowserTab, css, wait }
import ./case_file { CaseFile, Mark }
import ./courts { Court }
import ./playing { name_culprits, open_muted, sniff_unsaved }
import ./smell { Explanation }
import ./test_saves { save_of, store_files, store_text, stored_text }

with test_tabs

// Ada has been sniffed in case 2.
fn begun(court: Court) -> CaseFile { CaseFile { court, number: 2, groups: [[0]] } }

// What another tab can do next.
table News     | changes_notebook: Bool {
  sniff        | true
  idle_sniff   | true
  accusation   | true
  hint         | false
  mark         | false
  another_case | false
}

// Case 3 is always the latest.
fn save_after(news: News, court: Court) -> Text {
  var file = begun(court)
  match news {
    :sniff => file.groups.push([2])
    :idle_sniff => file.groups.push([0])
    :accusation => file.accusation = Explanation { first: 3, second: 4, cologne: 5 }
    :hint => file.advised.push(1)
    :mark => file.marks.push(Mark { person: 0, role: :stinker })
    :another_case => {}
  }

  save_of([file, CaseFile { court, number: 3, groups: [[0]] }])
}

fn open_with_names(court: Court) -> BrowserTab {
  tab = open_muted("/?court={court.name}&case=2")
  store_files(tab, [begun(court)])
  name_culprits(tab, "Ada Bo Cleo")
  tab
}

fn is_asking(tab: BrowserTab) -> Bool {
  wait(1s)
  tab.is_visible("Not yet")
}

test "the question goes, accusing nobody, just when its case gets a sniff or is closed" {
  set_time_limit(120s)
  (court, news, is_heard) = (each(Court.all), each(News.all), each(true, false))
  tab = open_with_names(court)
  tab.click("Accuse")
  save = save_after(news, court)
  store_text(tab, save, is_heard: is_heard)

  // A tab that was frozen can't know until it's answered.
  expect is_asking(tab) == not (news.changes_notebook and is_heard)
  if is_asking(tab) {
    tab.click(if court == :night { "Accuse them" } else { "Accuse anyway" })
  }

  expect (stored_text(tab) == save) == news.changes_notebook
  if news is :sniff | :idle_sniff {
    expect tab.texts(css(".seat strong")) == ["Ada", "Bo", "Cleo"] and tab.count(css(".inked")) == 2
  } else {
    expect tab.count(css(".stamp")) == 1
  }
}

test "a tab that missed a change asks nothing about the notebook that it had" {
  news = each(News.all)
  tab = open_with_names(:small)
  store_text(tab, save_after(news, :small), is_heard: false)
  tab.click("Accuse")
  expect is_asking(tab) == not news.changes_notebook
}

test "the question goes when an unsaved sniff is dropped, even if another takes its place" {
  tab = open_with_names(:small)
  tab.click("Test a group")
  sniff_unsaved(tab, "Bo")
  tab.click("Name the culprits")
  tab.click("Accuse")
  expect is_asking(tab)
  store_text(tab, save_after(each(News.sniff, News.hint), :small))
  expect not is_asking(tab) and tab.count(css(".stamp")) == 0
}
