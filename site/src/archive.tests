import ./damage { Damage }

test "a file replays, after being saved, as the game that was played" (
  number: CaseNumber,
  groups: List<List<Person>>,
  accusation: Explanation?,
) {
  set_time_limit(120s)
  var played = Trial(:high, culprits_of(Case { court: :high, number })), file = CaseFile { number }

  // Fourteen groups are enough to run past the end of the nose.
  for people in groups[..min(groups.size, 14)] {
    _ = played.sniff(Group.of(people))
    file.sniff(Group.of(people))
  }

  if accusation is some(named) {
    played.accuse(named)
    file.accuse(named)
  }

  loaded = json.decode<CaseFile>(json.encode(file))
  expect loaded.replay() == played
  expect loaded.summary().outcome == played.report()?.outcome
}

test "the archive keeps a thousand cases, with the one that was played last at the end" {
  var archive = Archive()
  for number in 1..=1000 { archive.update(number, :hint) }
  archive.update(7, :sniff(Group.of([3])))
  expect archive.files.size == 1000 and archive.files[0].number == 1
  expect archive.files.last() == CaseFile { number: 7, groups: [[3]], advised: [0] }
}

test "a new case is never one that's on file, even at the end of the numbers" {
  var archive = Archive()
  for number in [99_998, 99_999, 1] { archive.update(number, :hint) }
  expect archive.unplayed_from(99_998) == 2
}

test "only the latest case is resumed, and only while it's open" {
  var archive = Archive()
  expect archive.case_to_resume() is none
  for number in [5, 9, 7] { archive.update(number, :hint) }
  expect archive.case_to_resume() == some(7)
  archive.update(9, :accuse(culprits_of(Case { court: :high, number: 9 })))
  expect archive.case_to_resume() is none
}

type Entry = sound(CaseFile) | damaged(Damage)

test "a save gives back every file that can be read, in order" (entries: List<Entry>) {
  var texts = List<Text>(), sound = List<CaseFile>()
  for entry in entries {
    match entry {
      :sound(file) => {
        texts.push(json.encode(file))
        sound.push(file)
      }
      :damaged(damage) => texts.push(damage.text)
    }
  }

  expect (read_archive(`{"files":[` + texts.join(",") + "]}") else Archive()).files == sound
}

expect read_archive(`{"files":[{"number":2},{"numb`) is none

test "a closed case isn't charged for a hint" {
  var archive = Archive()
  archive.update(9, :accuse(culprits_of(Case { court: :high, number: 9 })))
  archive.update(9, :hint)
  expect archive.file(9).summary().hints == 0
}
