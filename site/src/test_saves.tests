// How a test puts a save in storage, and reads one back. A sound save is made from its files. One
// that's old, damaged or edited by hand is written out as text in the test that needs it.
import json
import test_tabs { BrowserTab }
import ./case_file { CaseFile }
import ./smell { Person }

// This isn't taken from saving.stet, so that a change there fails the tests.
const key = "deodorant-judge.cases"

// The page writes no spaces, so a test can tell if it has saved the same files again.
pub fn save_of_texts(files: [Text]) -> Text { `{"files": [` + files.join(", ") + "]}" }

pub fn save_of(files: [CaseFile]) -> Text { save_of_texts(files.map(file => json.encode(file))) }

// The tab takes this for another tab's save. One that doesn't hear of it is as if it were frozen.
pub fn store_text(tab: BrowserTab, text: Str?, is_heard: Bool = true) {
  tab.store(:local, key, text, is_heard: is_heard)
}

pub fn store_files(tab: BrowserTab, files: [CaseFile], is_heard: Bool = true) {
  store_text(tab, save_of(files), is_heard: is_heard)
}

pub fn stored_text(tab: BrowserTab) -> Text? { tab.stored(:local, key) }

// The text of a save in which nothing could be read.
pub fn unread_text(tab: BrowserTab) -> Text? { tab.stored(:local, "{key}.unread") }

// The text of a save in which some files couldn't be read.
pub fn replaced_text(tab: BrowserTab) -> Text? { tab.stored(:local, "{key}.replaced") }

// Groups that use up the nose, each with only Ada in it.
pub fn ada_alone(times: Int) -> List<List<Person>> { List.filled(times, [0]) }
