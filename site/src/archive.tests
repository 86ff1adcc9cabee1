import ./case_file { Mark }
import ./smell { Group }
import ./summary { Summary, summaries_of, summary_of }
import ./trial { culprits_of }

fn high(number: CaseNumber) -> Case { Case { court: :high, number } }

test "the archive keeps a thousand cases, with the one that was played last at the end" {
  var archive = Archive()
  for number in 1..=1000 { archive.update(high(number), :hint) }
  archive.update(high(7), :sniff(Group.of([3])))
  expect archive.files.size == 1000 and archive.files[0].number == 1
  expect archive.files.last() == CaseFile { number: 7, groups: [[3]], advised: [0] }
}

test "a new case is never one that's on file, even at the end of the numbers" {
  var archive = Archive()
  for number in [99_998, 99_999, 1] { archive.update(high(number), :hint) }
  expect archive.unplayed_from(:high, 99_998) == high(2)
  expect archive.unplayed_from(:small, 99_998) == Case { court: :small, number: 99_998 }
}

test "only the latest case is resumed, and only while it's open" {
  var archive = Archive()
  expect archive.case_to_resume(:high) is none
  for number in [5, 9, 7] { archive.update(high(number), :hint) }
  expect archive.case_to_resume(:high) == some(high(7))
  archive.update(high(9), :accuse(culprits_of(high(9))))
  expect archive.case_to_resume(:high) is none
}

test "each court resumes its own latest case, and the same number is another case in each" {
  (small, county) = (Case { court: :small, number: 2 }, Case { court: :county, number: 2 })
  var archive = Archive()
  expect archive.latest_court() == :high
  archive.update(high(2), :sniff(Group.of([2])))
  archive.update(county, :accuse(culprits_of(county)))
  archive.update(small, :hint)
  expect archive.latest_court() == :small
  expect archive.case_to_resume(:small) == small and archive.case_to_resume(:high) == high(2)
  expect archive.case_to_resume(:county) is none
  expect summaries_of(archive) == [
    Summary { case: small, outcome: none, sniffs: 0, hints: 1, remaining: 168 },
    Summary { case: county, outcome: :lucky, sniffs: 0, hints: 0, remaining: none },
    Summary { case: high(2), outcome: none, sniffs: 1, hints: 0, remaining: 342 },
  ]
}

test "a closed case isn't charged for a hint" {
  var archive = Archive()
  archive.update(high(9), :accuse(culprits_of(high(9))))
  archive.update(high(9), :hint)
  expect summary_of(archive.file(high(9))).hints == 0
}

test "the Night Court has no hints" {
  case = Case { court: :night, number: 9 }
  var archive = Archive()
  archive.update(case, :hint)
  expect archive.file(case).advised.is_empty() and not archive.file(case).can_take_hint()
}

test "a mark is refused in a closed case, in an aided court and on someone who is absent" {
  (night, mark) = (Case { court: :night, number: 9 }, Mark { person: 11, role: :stinker })
  var archive = Archive()
  for case in [night, night, high(9)] { archive.update(case, :mark(mark, true)) }
  archive.update(night, :mark(Mark { ..mark, person: 12 }, true))
  archive.update(night, :accuse(culprits_of(night)))
  archive.update(night, :mark(mark, false))
  archive.update(night, :mark(Mark { ..mark, role: :cologne }, true))
  expect archive.file(night).marks == [mark] and archive.file(high(9)).marks.is_empty()
}
