import ./damage { Damage }
import ./summary { Summary, summaries_of }
import ./test_saves { save_of_texts }
import ./trial { Case, CaseNumber }

fn high(number: CaseNumber) -> Case { Case { court: :high, number } }

test "a save from before there were courts has High Court cases, which ended as they did then" {
  archive = read_archive(
    `{"files":[{"number":2,"groups":[[2],[14],[2,5,19]],"advised":[1],"accusation":{"first":2,"second":14,"cologne":5}},{"number":7,"groups":[[19]],"advised":[]}]}`
  )

  expect archive.map(summaries_of) == some([
    Summary { case: high(7), outcome: none, sniffs: 1, hints: 0, remaining: 3078 },
    Summary { case: high(2), outcome: :lucky, sniffs: 3, hints: 1, remaining: none },
  ])
}

type Entry = sound(CaseFile) | damaged(Damage)

test "a save gives back every file that can be read, in order" (entries: List<Entry>) {
  var texts = List<Text>(), sound = List<CaseFile>()
  for entry in entries {
    match entry {
      :sound(file) => {
        texts.push(json.encode(file))
        sound.push(file)
      }
      :damaged(damage) => texts.push(damage.text)
    }
  }

  expect (read_archive(save_of_texts(texts)) else Archive()).files == sound
}

expect read_archive(`{"files":[{"number":2},{"numb`) is none
