// What's saved between visits. A file holds the player's moves and no verdicts. Those are worked
// out afresh, so nothing that's saved can make the notebook or the report lie.
import json { Json }
import ./notebook { Sniff, fits, is_proved_by }
import ./smell { Explanation, Group, Person }
import ./trial { Case, CaseNumber, Outcome, Trial, culprits_of, last_case_number }

const hint_limit = 3

pub data CaseFile {
  key number: CaseNumber,
  groups: List<List<Person>> = [],
  // The positions of the sniffs that the clerk has advised on.
  advised: List<Int> = [],
  accusation: Explanation? = none,
}

pub CaseFile is Json { removed = ["outcome"] }

pub fn CaseFile.case(self) -> Case { Case { court: :high, number: @number } }

// The groups that the judge takes. The page saves no others, but a file can be written by hand.
spec fn taken(groups: [List<Person>]) -> [List<Person>] {
  occupied = groups.filter(people => not people.is_empty())
  occupied[..min(occupied.size, 12)]
}

// This spares the proof of `replay` a long search.
proof fn taking_next(groups: [List<Person>], at: Int) {
  require 0 <= at < groups.size
  claim Group.of(groups[at]).is_empty() == groups[at].is_empty()
  claim if groups[at].is_empty() or taken(groups[..at]).size == 12 {
    taken(groups[..at + 1]) == taken(groups[..at])
  } else {
    taken(groups[..at + 1]) == taken(groups[..at]) + [groups[at]]
  }
}

spec fn are_sniffs_of(sniffs: [Sniff], groups: [List<Person>]) -> Bool {
  sniffs.size == groups.size
    and every at in 0..groups.size { sniffs[at].group == Group.of(groups[at]) }
}

pub fn CaseFile.replay(self) -> Trial {
  claim result.is_about(culprits_of(@case()))
  claim are_sniffs_of(result.notebook.sniffs, taken(@groups))
  claim result.accusation == @accusation

  var trial = Trial(:high, culprits_of(@case()))
  for at, people in @groups {
    invariant are_sniffs_of(trial.notebook.sniffs, taken(@groups[..at]))

    proof taking_next(@groups, at)
    _ = trial.sniff(Group.of(people))
  }

  if @accusation is some(accusation) { trial.accuse(accusation) }
  trial
}

spec fn CaseFile.has_room_for(self, group: Group) -> Bool {
  taken(@groups).size < 12 and @accusation is none and not group.is_empty()
}

fn CaseFile.sniff(edit self, group: Group) {
  claim identical(self, CaseFile { ..old self, groups: @groups })
  claim if (old self).has_room_for(group) {
    @groups == old @groups + [group.members()]
  } else {
    @groups == old @groups
  }

  var trial = @replay()
  if trial.sniff(group) { @groups.push(group.members()) }
}

fn CaseFile.accuse(edit self, accusation: Explanation) {
  claim identical(self, CaseFile { ..old self, accusation: old @accusation else accusation })

  if @accusation is none { @accusation = accusation }
}

// How a case went, in brief. Its outcome is none while it's open.
pub data Summary { key number: CaseNumber, outcome: Outcome?, sniffs: Size, hints: Size }

// This doesn't replay the case, since the list of cases would be slow if it replayed them all.
pub fn CaseFile.summary(self) -> Summary {
  claim if @replay() returns trial {
    result.outcome == trial.report()?.outcome and result.sniffs == trial.notebook.sniffs.size
  }

  claim result.number == @number and result.hints == @advised.size

  truth = culprits_of(@case())
  var sniffs = List<Sniff>()
  for at, people in @groups {
    invariant are_sniffs_of(sniffs, taken(@groups[..at])) and fits(truth, :high, sniffs)

    if people.is_empty() or sniffs.size == @case().court.sniff_limit { continue }
    group = Group.of(people)
    sniffs.push(Sniff { group, verdict: truth.verdict_on(group) })
  }

  outcome: Outcome? = match @accusation {
    none => none
    some(names) if names != truth => some(:wrong)
    some(_) => some(if is_proved_by(truth, :high, sniffs) { :proved } else { :lucky })
  }

  Summary { number: @number, outcome, sniffs: sniffs.size, hints: @advised.size }
}

pub fn CaseFile.hints_left(self) -> Int {
  claim result == max(3 - @advised.size, 0)

  max(hint_limit - @advised.size, 0)
}

// To hear the same advice again is free.
pub fn CaseFile.can_take_hint(self) -> Bool {
  claim result == (@accusation is none and (@advised.has(@groups.size) or @advised.size < 3))

  @accusation is none and (@advised.has(@groups.size) or @hints_left() > 0)
}

fn CaseFile.take_hint(edit self) {
  spec is_charged =
    old @accusation is none and old @advised.size < 3 and not (old @advised).has(old @groups.size)
  claim identical(self, CaseFile { ..old self, advised: @advised })
  claim @advised == if is_charged { old @advised + [@groups.size] } else { old @advised }

  if @can_take_hint() and not @advised.has(@groups.size) { @advised.push(@groups.size) }
}

// Everything that a player can do to a file.
pub type Move = sniff(Group) | hint | accuse(Explanation)

fn CaseFile.after(self, move: Move) -> CaseFile {
  claim result.number == @number and carries_on(self, result)

  // The move is written down, unless the rules refuse it.
  claim match move {
    :sniff(group) => result.groups
      == if @has_room_for(group) { @groups + [group.members()] } else { @groups }
    :hint => if @can_take_hint() { result.advised.has(@groups.size) }
    :accuse(accusation) => result.accusation == some(@accusation else accusation)
  }

  // No sniff, hint or accusation is spent by a move of another kind.
  claim move is :sniff(_) or result.groups == @groups
  claim move is :hint or result.advised == @advised
  claim move is :accuse(_) or result.accusation == @accusation

  // No move charges for a fourth hint, for two at once, or for the same one again.
  claim result.advised.size <= max(@advised.size, 3)
  claim result.advised.size <= @advised.size + (if @advised.has(@groups.size) { 0 } else { 1 })

  var file = copy self
  match move {
    :sniff(group) => file.sniff(group)
    :hint => file.take_hint()
    :accuse(accusation) => file.accuse(accusation)
  }

  file
}

// No sniff or hint is given back, and an accusation closes the case for good.
spec fn carries_on(was: CaseFile, now: CaseFile) -> Bool {
  now.groups.starts_with(was.groups)
    and now.advised.starts_with(was.advised)
    and (was.accusation is none or now == was)
}

// The case that was played most recently comes last.
pub type Archive { pub readonly files: List<CaseFile> = [] }
  // No method loses a case, or anything that was done in one.
  claim every method {
    every number: CaseNumber {
      (@has(number) or not (old self).has(number))
        and carries_on((old self).file(number), @file(number))
    }
  }

pub Archive is Json { is_saved = true }

pub fn Archive.new() -> Archive { Archive {} }

data UnreadArchive { files: List<json.RawJson> = [] }
UnreadArchive is Json

// If the save is damaged, each file is read by itself, so that one doesn't take the rest with it.
pub fn read_archive(text: Str) -> Archive? {
  if json.try_decode<Archive>(text) is some(whole) { return whole }
  unread = try json.try_decode<UnreadArchive>(text)
  files = unread.files.filter_map(file => json.try_decode<CaseFile>(file.text()))
  if files.is_empty() { none } else { Archive { files } }
}

pub fn Archive.has(self, number: CaseNumber) -> Bool { @files.any(file => file.number == number) }

// A case that hasn't been played has a blank file.
pub fn Archive.file(self, number: CaseNumber) -> CaseFile {
  claim result.number == number
  claim if @files.any(file => file.number == number) {
    @files.has(result)
  } else {
    result == CaseFile { number }
  }

  @files.first_where(file => file.number == number) else CaseFile { number }
}

pub fn Archive.update(edit self, number: CaseNumber, move: Move) {
  claim @file(number) == (old self).file(number).after(move)
  claim every other: CaseNumber { other == number or @file(other) == (old self).file(other) }
  claim @files == (old @files).filter(file => file.number != number) + [@file(number)]

  file = @file(number).after(move)
  @files.retain(other => other.number != number)
  @files.push(file)
}

// The player's record, with the latest case first.
pub fn Archive.summaries(self) -> List<Summary> {
  // Every case on file is listed once, as it would be if it were opened.
  claim every number: CaseNumber { result.any(row => row.number == number) == @has(number) }
  claim result.all_distinct(row => row.number)
  claim every row in result { row == @file(row.number).summary() }

  var rows = List<Summary>(), listed = Set<CaseNumber>()
  for at, file in @files {
    invariant every number: CaseNumber {
      listed.has(number) == @files[..at].any(it => it.number == number)
    }

    invariant every number: CaseNumber {
      listed.has(number) == rows.any(row => row.number == number)
    }

    invariant rows.all_distinct(row => row.number)
    invariant every row in rows { row == @file(row.number).summary() }

    if not listed.has(file.number) {
      listed.add(file.number)
      rows.push(file.summary())
    }
  }

  rows.reversed()
}

pub fn Archive.case_to_resume(self) -> CaseNumber? {
  latest = try @files.last()
  if latest.accusation is none { latest.number } else { none }
}

// The first case from `start` on that hasn't been played, going around to case 1 if need be.
pub fn Archive.unplayed_from(self, start: CaseNumber) -> CaseNumber {
  claim not @has(result) or (every number: CaseNumber { @has(number) })
  claim @has(start) or result == start

  for number in start..=last_case_number {
    if not @has(number) { return number }
  }

  for number in 1..start {
    if not @has(number) { return number }
  }

  start
}
