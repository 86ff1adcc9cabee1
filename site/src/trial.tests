const truth = Explanation { first: 4, second: 11, cologne: 9 }

fn trial_after(groups: [List<Person>]) -> Trial {
  var trial = Trial(:high, truth)
  for people in groups { expect trial.sniff(Group.of(people)) }
  trial
}

fn outcome_after(groups: [List<Person>], accusation: Explanation) -> Outcome? {
  var trial = trial_after(groups)
  trial.accuse(accusation)
  trial.report()?.outcome
}

test "the right names are proved only when nothing else fits" {
  expect outcome_after([[4], [11], [4, 9]], truth) == some(:proved)
  expect outcome_after([[4], [11], [4, 9, 10]], truth) == some(:lucky)
  expect outcome_after([], truth) == some(:lucky)
}

test "the right three people in the wrong roles are a wrong accusation" {
  expect outcome_after([], Explanation { first: 4, second: 9, cologne: 11 }) == some(:wrong)
}

test "a wrong accusation is wrong even when the notebook had the proof" {
  expect outcome_after([[4], [11], [4, 9]], Explanation { ..truth, cologne: 10 }) == some(:wrong)
}

test "the nose gives out after a dozen sniffs, and isn't spent on an empty booth" {
  var trial = Trial(:high, truth)
  expect not trial.sniff(Group())
  for person in 0..12 { expect trial.sniff(Group.of([person])) }
  expect trial.sniffs_left() == 0
  expect not trial.sniff(Group.of([12]))
}

test "a closed case takes no more sniffs or accusations" {
  var trial = Trial(:high, truth)
  expect trial.report() is none
  trial.accuse(Explanation { ..truth, cologne: 10 })
  trial.accuse(truth)
  expect not trial.sniff(Group.of([4]))
  expect trial.report()?.outcome == some(:wrong)
}

test "a smaller court's nose gives out sooner, and isn't spent on someone who is absent" {
  (court, absentee, limit) =
    each((Court.small, 8, 10), (Court.county, 12, 11), (Court.night, 12, 11))
  var trial = Trial(court, Explanation { first: 2, second: 4, cologne: 5 })
  expect not trial.sniff(Group.of([0, absentee]))
  for _ in 0..limit { expect trial.sniff(Group.of([absentee - 1])) }
  expect trial.sniffs_left() == 0 and not trial.sniff(Group.of([0]))
}

// With 200 cases for each volunteer, everyone should stink 400 times and wear the cologne 200.
test "everyone gets each role about equally often" {
  court = each(Court.all)
  var truths = List<Explanation>()
  for number in 1..=200 * court.headcount { truths.push(culprits_of(Case { court, number })) }
  for person in court.volunteers() {
    expect 320 < truths.count(it => it.names(person, :stinker)) < 480
    expect 150 < truths.count(it => it.names(person, :cologne)) < 250
  }
}

// By chance alone, two courts agree on the wearer once in as many cases as the larger has people.
test "a case's culprits say nothing about the same number in another court" {
  (one, other) = (each(Court.all), each(Court.all))
  if one == other { return }
  var agreements = 0
  for number in 1..=200 * max(one.headcount, other.headcount) {
    wearers = [one, other].map(court => culprits_of(Case { court, number }).cologne)
    if wearers[0] == wearers[1] { agreements += 1 }
  }

  expect 150 < agreements < 250
}

// Saved games and shared links hold only the number, so these must never change.
expect culprits_of(Case { court: :high, number: 1 })
  == Explanation { first: 10, second: 14, cologne: 12 }

expect culprits_of(Case { court: :high, number: 2 })
  == Explanation { first: 2, second: 14, cologne: 5 }

// If this fails, put `culprits_of` back as it was. A new checksum would rewrite people's old cases.
test "every case number has the culprits that it has always had" {
  set_time_limit(120s)
  (court, expected) = each(
    (Court.small, 15_983_735),
    (Court.county, 789_976_853),
    (Court.high, 487_667_796),
    (Court.night, 114_698_334),
  )
  var checksum = 0
  for number in 1..=99_999 {
    it = culprits_of(Case { court, number })
    checksum = (checksum * 8191 + it.first * 400 + it.second * 20 + it.cologne) % 1_000_000_007
  }

  expect checksum == expected
}
