// What's saved between visits. A file holds the player's moves and no verdicts. Those are worked
// out afresh, so nothing that's saved can make the notebook or the report lie.
import json { Json }
import ./notebook { Sniff }
import ./smell { Explanation, Group, Person }
import ./trial { CaseNumber, Outcome, Trial, culprits_of }

const hint_limit = 3

pub data CaseFile {
  key number: CaseNumber,
  groups: List<List<Person>> = [],
  // The positions of the sniffs that the clerk has advised on.
  advised: List<Int> = [],
  accusation: Explanation? = none,
  // This is kept for the list of cases, which would be slow if it had to replay them all.
  outcome: Outcome? = none,
}

pub CaseFile is Json

// The groups that the judge takes. The page saves no others, but a file can be written by hand.
spec fn taken(groups: [List<Person>]) -> [List<Person>] {
  occupied = groups.filter(people => not people.is_empty())
  occupied[..min(occupied.size, 12)]
}

spec fn are_sniffs_of(sniffs: [Sniff], groups: [List<Person>]) -> Bool {
  sniffs.size == groups.size
    and every at in 0..groups.size { sniffs[at].group == Group.of(groups[at]) }
}

pub fn CaseFile.replay(self) -> Trial {
  claim result.is_about(culprits_of(@number))
  claim are_sniffs_of(result.notebook.sniffs, taken(@groups))
  claim result.accusation == @accusation

  var trial = Trial(culprits_of(@number))
  for at, people in @groups {
    invariant are_sniffs_of(trial.notebook.sniffs, taken(@groups[..at]))

    _ = trial.sniff(Group.of(people))
  }

  if @accusation is some(accusation) { trial.accuse(accusation) }
  trial
}

pub fn CaseFile.sniff(edit self, group: Group) {
  claim identical(self, CaseFile { ..old self, groups: @groups })
  claim if taken(old @groups).size < 12 and @accusation is none and not group.is_empty() {
    @groups == old @groups + [group.members()]
  } else {
    @groups == old @groups
  }

  var trial = @replay()
  if trial.sniff(group) { @groups.push(group.members()) }
}

pub fn CaseFile.accuse(edit self, accusation: Explanation) {
  claim identical(self, CaseFile {
    ..old self,
    accusation: old @accusation else accusation,
    outcome: @outcome,
  })

  var trial = @replay()
  trial.accuse(accusation)
  @accusation = trial.accusation
  @outcome = trial.report()?.outcome
}

pub fn CaseFile.hints_left(self) -> Int {
  claim result == max(3 - @advised.size, 0)

  max(hint_limit - @advised.size, 0)
}

// To hear the same advice again is free.
pub fn CaseFile.can_take_hint(self) -> Bool {
  claim result == (@advised.has(@groups.size) or @advised.size < 3)

  @advised.has(@groups.size) or @hints_left() > 0
}

pub fn CaseFile.take_hint(edit self) {
  spec is_charged = old @advised.size < 3 and not (old @advised).has(old @groups.size)
  claim identical(self, CaseFile { ..old self, advised: @advised })
  claim @advised == if is_charged { old @advised + [@groups.size] } else { old @advised }

  if @can_take_hint() and not @advised.has(@groups.size) { @advised.push(@groups.size) }
}

// The case that was played most recently comes last.
pub data Archive { files: List<CaseFile> = [] }

pub Archive is Json

pub fn Archive.has(self, number: CaseNumber) -> Bool { @files.any(file => file.number == number) }

pub fn Archive.file(self, number: CaseNumber) -> CaseFile {
  @files.first_where(file => file.number == number) else CaseFile { number }
}

pub fn Archive.update(edit self, number: CaseNumber, change: fn(edit CaseFile)) {
  var file = @file(number)
  change(edit file)
  @files.retain(other => other.number != number)
  @files.push(file)
}

pub fn Archive.case_to_resume(self) -> CaseNumber? {
  latest = try @files.last()
  if latest.accusation is none { latest.number } else { none }
}
