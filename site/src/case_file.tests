import ./archive { Archive }
import ./summary { summary_of }

test "a file replays, after being saved, as the game that was played" (
  case: Case,
  groups: List<List<Person>>,
  accusation: Explanation?,
) {
  set_time_limit(120s)
  var played = Trial(case.court, culprits_of(case)), file = Archive().file(case)

  // Fourteen groups are enough to run past the end of the nose.
  for people in groups[..min(groups.size, 14)] {
    _ = played.sniff(Group.of(people))
    file.sniff(Group.of(people))
  }

  if accusation is some(named) {
    if case.court.can_hear(named) { played.accuse(named) }
    file.accuse(named)
  }

  loaded = json.decode<CaseFile>(json.encode(file))
  expect loaded.replay() == played
  expect summary_of(loaded).outcome == played.report()?.outcome
}
