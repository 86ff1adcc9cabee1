import test_tabs { css }
import ./playing { open_case_two, sniff }
import ./summary { Summary, summaries_of }
import ./test_saves { replaced_text, save_of_texts, store_text, stored_text, unread_text }
import ./trial { Case, CaseNumber }

fn high(number: CaseNumber) -> Case { Case { court: :high, number } }

test "a save from before there were courts has High Court cases, which ended as they did then" {
  archive = read_archive(
    `{"files":[{"number":2,"groups":[[2],[14],[2,5,19]],"advised":[1],"accusation":{"first":2,"second":14,"cologne":5}},{"number":7,"groups":[[19]],"advised":[]}]}`
  )

  expect archive.map(summaries_of) == some([
    Summary { case: high(7), outcome: none, sniffs: 1, hints: 0, remaining: 3078 },
    Summary { case: high(2), outcome: :lucky, sniffs: 3, hints: 1, remaining: none },
  ])
}

// The ways in which a case's file can be unreadable.
table Damage     | text: Str {
  stranger       | `{"number":50,"groups":[[20]]}`
  named_twice    | `{"number":50,"accusation":{"first":1,"second":1,"cologne":2}}`
  absent_sniffed | `{"court":"small","number":50,"groups":[[8]]}`
  absent_accused | `{"court":"county","number":50,"accusation":{"first":1,"second":2,"cologne":12}}`
  absent_marked  | `{"court":"night","number":50,"marks":[{"person":12,"role":"stinker"}]}`
  no_such_court  | `{"court":"moon","number":50}`
  no_such_case   | `{"number":100000}`
  no_number      | `{"groups":[[1]]}`
  two_numbers    | `{"number":50,"number":51}`
  wrong_type     | `{"number":50,"advised":"twice"}`
  not_a_file     | `[50]`
  null           | `null`
}

type Entry = sound(CaseFile) | damaged(Damage)

test "a save gives back every file that can be read, in order" (entries: List<Entry>) {
  var texts = List<Text>(), sound = List<CaseFile>()
  for entry in entries {
    match entry {
      :sound(file) => {
        texts.push(json.encode(file))
        sound.push(file)
      }
      :damaged(damage) => texts.push(damage.text)
    }
  }

  expect (read_archive(save_of_texts(texts)) else Archive()).files == sound
}

expect read_archive(`{"files":[{"number":2},{"numb`) is none

test "a save that's damaged is passed over, and its text is kept" with test_tabs {
  tab = open_case_two()
  damaged = `{"files":[{"number":2,"groups":[[20]]}]}`
  store_text(tab, damaged)
  tab.reload()
  sniff(tab, "Cleo")
  expect tab.texts(css("td.left")) == ["342"]
  expect unread_text(tab) == damaged
}

test "a closed case stays closed when another case's file is damaged" with test_tabs {
  tab = open_case_two()
  store_text(
    tab,
    `{"files":[{"number":2,"accusation":{"first":0,"second":1,"cologne":2}},{"number":3,"groups":[[20]]}]}`,
  )
  tab.reload()
  expect tab.texts(css(".stamp")) == ["wrong"]
}

test "later moves keep every file that can be read, and the text of one that can't" with test_tabs {
  set_time_limit(120s)
  damaged = save_of_texts([`{"number":7}`, each(Damage.all).text, `{"number":8,"groups":[[1]]}`])
  tab = open_case_two()
  store_text(tab, damaged)
  tab.reload()
  for names in ["Cleo", "Otto"] { sniff(tab, names) }
  expect json.decode<Archive>(stored_text(tab) else "").files == [
    CaseFile { number: 7 },
    CaseFile { number: 8, groups: [[1]] },
    CaseFile { number: 2, groups: [[2], [14]] },
  ]
  expect replaced_text(tab) == damaged
}
