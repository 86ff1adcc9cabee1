// What's saved between visits. A file holds the player's moves and no verdicts. Those are worked
// out afresh, so nothing that's saved can make the notebook or the report lie.
import json { Json }
import ./courts { Court }
import ./notebook { Sniff }
import ./smell { Explanation, Group, Person, Role }
import ./trial { Case, CaseNumber, Trial, culprits_of, last_case_number }

const hint_limit = 3

// The player's own note that someone doesn't have a role. It may be mistaken.
pub data Mark { person: Person, role: Role }

pub Mark is Json

// A file that names someone who is absent can't be read.
pub data CaseFile {
  // A file from before there were courts has none.
  court: Court = :high,
  number: CaseNumber,
  groups: List<List<Person>> = [],
  // For each hint that was charged, how many groups came before it.
  advised: List<Int> = [],
  accusation: Explanation? = none,
  marks: List<Mark> = [],
}
  where groups.all(people => people.all(person => court.calls(person)))
    and (accusation is not some(names) or court.can_hear(names))
    and marks.all(mark => court.calls(mark.person))

pub CaseFile is Json { removed = ["outcome"] }

pub fn CaseFile.case(self) -> Case { Case { court: @court, number: @number } }

// The groups that the judge takes. The page saves no others, but a file can be written by hand.
pub spec fn taken(court: Court, groups: [List<Person>]) -> [List<Person>] {
  occupied = groups.filter(people => not people.is_empty())
  occupied[..min(occupied.size, court.sniff_limit)]
}

// This spares the proof of `replay` a long search.
proof fn taking_next(court: Court, groups: [List<Person>], at: Int) {
  require 0 <= at < groups.size
  claim Group.of(groups[at]).is_empty() == groups[at].is_empty()
  claim if groups[at].is_empty() or taken(court, groups[..at]).size == court.sniff_limit {
    taken(court, groups[..at + 1]) == taken(court, groups[..at])
  } else {
    taken(court, groups[..at + 1]) == taken(court, groups[..at]) + [groups[at]]
  }
}

pub spec fn are_sniffs_of(sniffs: [Sniff], groups: [List<Person>]) -> Bool {
  sniffs.size == groups.size
    and every at in 0..groups.size { sniffs[at].group == Group.of(groups[at]) }
}

pub fn CaseFile.replay(self) -> Trial {
  claim result.notebook.court == @court and result.is_about(culprits_of(@case()))
  claim are_sniffs_of(result.notebook.sniffs, taken(@court, @groups))
  claim result.accusation == @accusation

  var trial = Trial(@court, culprits_of(@case()))
  for at, people in @groups {
    invariant are_sniffs_of(trial.notebook.sniffs, taken(@court, @groups[..at]))

    proof taking_next(@court, @groups, at)
    _ = trial.sniff(Group.of(people))
  }

  if @accusation is some(accusation) { trial.accuse(accusation) }
  trial
}

spec fn CaseFile.has_room_for(self, group: Group) -> Bool {
  taken(@court, @groups).size < @court.sniff_limit
    and @accusation is none
    and not group.is_empty()
    and @court.calls_all(group)
}

fn CaseFile.sniff(edit self, group: Group) {
  claim identical(self, CaseFile { ..old self, groups: @groups })
  claim if (old self).has_room_for(group) {
    @groups == old @groups + [group.members()]
  } else {
    @groups == old @groups
  }

  var trial = @replay()
  if trial.sniff(group) { @groups.push(group.members()) }
}

fn CaseFile.accuse(edit self, accusation: Explanation) {
  claim identical(self, CaseFile { ..old self, accusation: @accusation })
  claim @accusation
    == if @court.can_hear(accusation) {
      some(old @accusation else accusation)
    } else {
      old @accusation
    }

  if @accusation is none and @court.can_hear(accusation) { @accusation = accusation }
}

pub fn CaseFile.hints_left(self) -> Int {
  claim result == max(3 - @advised.size, 0)

  max(hint_limit - @advised.size, 0)
}

// Whether an explanation was still left after the first `done` groups.
spec fn CaseFile.left_after(self, done: Int, explanation: Explanation) -> Bool {
  truth = culprits_of(@case())
  @court.can_hear(explanation) and every people in taken(@court, @groups[..done]) {
    explanation.verdict_on(Group.of(people)) == truth.verdict_on(Group.of(people))
  }
}

// Whether a hint has been charged for just the explanations that are left now.
spec fn CaseFile.has_paid(self) -> Bool {
  any done in @advised {
    0 <= done <= @groups.size
      and every it: Explanation { @left_after(done, it) == @left_after(@groups.size, it) }
  }
}

fn CaseFile.remaining_after(self, done: Int) -> Set<Explanation> {
  require 0 <= done <= @groups.size
  claim every it: Explanation { result.has(it) == @left_after(done, it) }

  Set.of(CaseFile { ..self, groups: @groups[..done] }.replay().notebook.remaining)
}

// A file that was written by hand may give any position for a hint.
fn CaseFile.is_hint_free(self) -> Bool {
  claim result == @has_paid()

  @advised.any(
    done => 0 <= done <= @groups.size and @remaining_after(done) == @remaining_after(@groups.size)
  )
}

// To ask again is free until a sniff rules something out.
pub fn CaseFile.can_take_hint(self) -> Bool {
  claim result == (@court != :night and @accusation is none and (@has_paid() or @advised.size < 3))

  @court.is_aided and @accusation is none and (@hints_left() > 0 or @is_hint_free())
}

fn CaseFile.take_hint(edit self) {
  spec is_charged = old @court != :night
    and old @accusation is none
    and old @advised.size < 3
    and not (old self).has_paid()
  claim identical(self, CaseFile { ..old self, advised: @advised })
  claim @advised == if is_charged { old @advised + [@groups.size] } else { old @advised }

  if @can_take_hint() and not @is_hint_free() { @advised.push(@groups.size) }
}

fn CaseFile.set_mark(edit self, mark: Mark, is_on: Bool) {
  claim identical(self, CaseFile { ..old self, marks: @marks })

  if @court.is_aided or @accusation is not none or not @court.calls(mark.person) { return }
  @marks.retain(other => other != mark)
  if is_on { @marks.push(mark) }
}

// Everything that a player can do to a file.
pub type Move = sniff(Group) | hint | accuse(Explanation) | mark(Mark, is_on: Bool)

pub fn CaseFile.after(self, move: Move) -> CaseFile {
  claim result.case() == @case() and carries_on(self, result)

  // The move is written down, unless the rules refuse it.
  claim match move {
    :sniff(group) => result.groups
      == if @has_room_for(group) { @groups + [group.members()] } else { @groups }
    :hint => if @can_take_hint() { result.has_paid() }
    :accuse(accusation) => result.accusation
      == if @court.can_hear(accusation) { some(@accusation else accusation) } else { @accusation }
    :mark(mark, is_on) => result.marks.has(mark)
      == if @court == :night and @accusation is none and @court.calls(mark.person) {
        is_on
      } else {
        @marks.has(mark)
      }
  }

  // No sniff, hint or accusation is spent by a move of another kind.
  claim move is :sniff(_) or result.groups == @groups
  claim move is :hint or result.advised == @advised
  claim move is :accuse(_) or result.accusation == @accusation

  // A mark comes or goes only by a move that names it.
  claim every mark: Mark {
    result.marks.has(mark) == @marks.has(mark) or (move is :mark(named, _) and named == mark)
  }

  // No move charges for a fourth hint, for two at once, or twice for the same explanations.
  claim result.advised.size <= max(@advised.size, 3)
  claim result.advised.size <= @advised.size + (if @has_paid() { 0 } else { 1 })

  // The Night Court has no clerk to ask.
  claim if @court == :night { result.advised == @advised }

  var file = copy self
  match move {
    :sniff(group) => file.sniff(group)
    :hint => file.take_hint()
    :accuse(accusation) => file.accuse(accusation)
    :mark(mark, is_on) => file.set_mark(mark, is_on)
  }

  file
}

// However mistaken the marks are, the case goes as it would have without them.
pub proof fn marks_restrict_nothing(file: CaseFile, move: Move) {
  spec clean = CaseFile { ..file, marks: [] }
  claim if file.after(move) returns marked {
    if clean.after(move) returns unmarked {
      marked.groups == unmarked.groups and marked.accusation == unmarked.accusation
    }
  }
}

// No sniff or hint is given back, and an accusation closes the case for good.
pub spec fn carries_on(was: CaseFile, now: CaseFile) -> Bool {
  now.groups.starts_with(was.groups)
    and now.advised.starts_with(was.advised)
    and (was.accusation is none or now == was)
}

// The case that was played most recently comes last.
pub type Archive { pub readonly files: List<CaseFile> = [] }
  // No method loses a case, or anything that was done in one.
  claim every method {
    every case: Case {
      (@has(case) or not (old self).has(case)) and carries_on((old self).file(case), @file(case))
    }
  }

pub Archive is Json { is_saved = true }

pub fn Archive.new() -> Archive { Archive {} }

data UnreadArchive { files: List<json.RawJson> = [] }
UnreadArchive is Json

// If the save is damaged, each file is read by itself, so that one doesn't take the rest with it.
pub fn read_archive(text: Str) -> Archive? {
  if json.try_decode<Archive>(text) is some(whole) { return whole }
  unread = try json.try_decode<UnreadArchive>(text)
  files = unread.files.filter_map(file => json.try_decode<CaseFile>(file.text()))
  if files.is_empty() { none } else { Archive { files } }
}

pub fn Archive.has(self, case: Case) -> Bool { @files.any(file => file.case() == case) }

// A case that hasn't been played has a blank file.
pub fn Archive.file(self, case: Case) -> CaseFile {
  claim result.case() == case
  claim if @files.any(file => file.case() == case) {
    @files.has(result)
  } else {
    result == CaseFile { court: case.court, number: case.number }
  }

  @files.first_where(file => file.case() == case)
    else CaseFile { court: case.court, number: case.number }
}

pub fn Archive.update(edit self, case: Case, move: Move) {
  claim @file(case) == (old self).file(case).after(move)
  claim every other: Case { other == case or @file(other) == (old self).file(other) }

  // An open case becomes the latest, and a closed one keeps its place.
  claim @files
    == if (old self).file(case).accusation is none {
      (old @files).filter(file => file.case() != case) + [@file(case)]
    } else {
      old @files
    }

  file = @file(case).after(move)
  if @file(case).accusation is not none { return }
  @files.retain(other => other.case() != case)
  @files.push(file)
}

// This archive, but with the other's files for these cases, which then count as the latest.
pub fn Archive.with_files_of(self, other: Archive, cases: [Case]) -> Archive {
  claim every case: Case {
    if cases.has(case) {
      result.has(case) == other.has(case) and result.file(case) == other.file(case)
    } else {
      result.has(case) == @has(case) and result.file(case) == @file(case)
    }
  }

  kept = @files.filter(file => not cases.has(file.case()))
  Archive { files: kept + other.files.filter(file => cases.has(file.case())) }
}

// The court that a bare address leads to.
pub fn Archive.latest_court(self) -> Court {
  claim result == if @files.is_empty() { Court.high } else { @files[@files.size - 1].court }

  @files.last()?.court else :high
}

// A court's latest case, if that's still open.
pub fn Archive.case_to_resume(self, court: Court) -> Case? {
  claim every case: Case {
    (result == some(case)) == (any at in 0..@files.size {
      @files[at].case() == case
        and case.court == court
        and @files[at].accusation is none
        and (every later in at + 1..@files.size { @files[later].court != court })
    })
  }

  latest = try @files.last_where(file => file.court == court)
  if latest.accusation is none { latest.case() } else { none }
}

// A court's first case from `start` on that hasn't been played, going around to case 1 if need be.
pub fn Archive.unplayed_from(self, court: Court, start: CaseNumber) -> Case {
  claim result.court == court
  claim not @has(result) or (every number: CaseNumber { @has(Case { court, number }) })
  claim @has(Case { court, number: start }) or result.number == start

  for number in start..=last_case_number {
    if not @has(Case { court, number }) { return Case { court, number } }
  }

  for number in 1..start {
    if not @has(Case { court, number }) { return Case { court, number } }
  }

  Case { court, number: start }
}
