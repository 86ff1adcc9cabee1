// One case's file, and the moves that are written in it. It holds no verdicts. Those are worked out
// afresh, so nothing that's saved can make the notebook or the report lie.
import json { Json }
import ./courts { Court }
import ./notebook { Sniff }
import ./smell { Explanation, Group, Person, Role }
import ./trial { Case, CaseNumber, Trial, culprits_of }

part hints

// The player's own note that someone doesn't have a role. It may be mistaken.
pub data Mark { person: Person, role: Role }

pub Mark is Json

// A file that names someone who is absent can't be read.
pub data CaseFile {
  // A file from before there were courts has none.
  court: Court = :high,
  number: CaseNumber,
  groups: List<List<Person>> = [],
  // For each hint that was charged, how many groups came before it.
  advised: List<Int> = [],
  accusation: Explanation? = none,
  marks: List<Mark> = [],
}
  where groups.all(people => people.all(person => court.calls(person)))
    and (accusation is not some(names) or court.can_hear(names))
    and marks.all(mark => court.calls(mark.person))

pub CaseFile is Json { removed = ["outcome"] }

pub fn CaseFile.case(self) -> Case { Case { court: @court, number: @number } }

// The groups that the judge takes. The page saves no others, but a file can be written by hand.
pub spec fn taken(court: Court, groups: [List<Person>]) -> [List<Person>] {
  occupied = groups.filter(people => not people.is_empty())
  occupied[..min(occupied.size, court.sniff_limit)]
}

// This spares the proof of `replay` a long search.
proof fn taking_next(court: Court, groups: [List<Person>], at: Int) {
  require 0 <= at < groups.size
  claim Group.of(groups[at]).is_empty() == groups[at].is_empty()
  claim if groups[at].is_empty() or taken(court, groups[..at]).size == court.sniff_limit {
    taken(court, groups[..at + 1]) == taken(court, groups[..at])
  } else {
    taken(court, groups[..at + 1]) == taken(court, groups[..at]) + [groups[at]]
  }
}

pub spec fn are_sniffs_of(sniffs: [Sniff], groups: [List<Person>]) -> Bool {
  sniffs.size == groups.size
    and every at in 0..groups.size { sniffs[at].group == Group.of(groups[at]) }
}

pub fn CaseFile.replay(self) -> Trial {
  claim result.notebook.court == @court and result.is_about(culprits_of(@case()))
  claim are_sniffs_of(result.notebook.sniffs, taken(@court, @groups))
  claim result.accusation == @accusation

  var trial = Trial(@court, culprits_of(@case()))
  for at, people in @groups {
    invariant are_sniffs_of(trial.notebook.sniffs, taken(@court, @groups[..at]))

    proof taking_next(@court, @groups, at)
    _ = trial.sniff(Group.of(people))
  }

  if @accusation is some(accusation) { trial.accuse(accusation) }
  trial
}

spec fn CaseFile.has_room_for(self, group: Group) -> Bool {
  taken(@court, @groups).size < @court.sniff_limit
    and @accusation is none
    and not group.is_empty()
    and @court.calls_all(group)
}

fn CaseFile.sniff(edit self, group: Group) {
  claim identical(self, CaseFile { ..old self, groups: @groups })
  claim if (old self).has_room_for(group) {
    @groups == old @groups + [group.members()]
  } else {
    @groups == old @groups
  }

  var trial = @replay()
  if trial.sniff(group) { @groups.push(group.members()) }
}

fn CaseFile.accuse(edit self, accusation: Explanation) {
  claim identical(self, CaseFile { ..old self, accusation: @accusation })
  claim @accusation
    == if @court.can_hear(accusation) {
      some(old @accusation else accusation)
    } else {
      old @accusation
    }

  if @accusation is none and @court.can_hear(accusation) { @accusation = accusation }
}

fn CaseFile.set_mark(edit self, mark: Mark, is_on: Bool) {
  claim identical(self, CaseFile { ..old self, marks: @marks })

  if @court.is_aided or @accusation is not none or not @court.calls(mark.person) { return }
  @marks.retain(other => other != mark)
  if is_on { @marks.push(mark) }
}

// Everything that a player can do to a file.
pub type Move = sniff(Group) | hint | accuse(Explanation) | mark(Mark, is_on: Bool)

pub fn CaseFile.after(self, move: Move) -> CaseFile {
  claim result.case() == @case() and carries_on(self, result)

  // The move is written down, unless the rules refuse it.
  claim match move {
    :sniff(group) => result.groups
      == if @has_room_for(group) { @groups + [group.members()] } else { @groups }
    :hint => if @can_take_hint() { result.has_paid() }
    :accuse(accusation) => result.accusation
      == if @court.can_hear(accusation) { some(@accusation else accusation) } else { @accusation }
    :mark(mark, is_on) => result.marks.has(mark)
      == if @court == :night and @accusation is none and @court.calls(mark.person) {
        is_on
      } else {
        @marks.has(mark)
      }
  }

  // No sniff, hint or accusation is spent by a move of another kind.
  claim move is :sniff(_) or result.groups == @groups
  claim move is :hint or result.advised == @advised
  claim move is :accuse(_) or result.accusation == @accusation

  // A mark comes or goes only by a move that names it.
  claim every mark: Mark {
    result.marks.has(mark) == @marks.has(mark) or (move is :mark(named, _) and named == mark)
  }

  // No move charges for a fourth hint, for two at once, or twice for the same explanations.
  claim result.advised.size <= max(@advised.size, 3)
  claim result.advised.size <= @advised.size + (if @has_paid() { 0 } else { 1 })

  // The Night Court has no clerk to ask.
  claim if @court == :night { result.advised == @advised }

  var file = copy self
  match move {
    :sniff(group) => file.sniff(group)
    :hint => file.take_hint()
    :accuse(accusation) => file.accuse(accusation)
    :mark(mark, is_on) => file.set_mark(mark, is_on)
  }

  file
}

// However mistaken the marks are, the case goes as it would have without them.
pub proof fn marks_restrict_nothing(file: CaseFile, move: Move) {
  spec clean = CaseFile { ..file, marks: [] }
  claim if file.after(move) returns marked {
    if clean.after(move) returns unmarked {
      marked.groups == unmarked.groups and marked.accusation == unmarked.accusation
    }
  }
}

// No sniff or hint is given back, and an accusation closes the case for good.
pub spec fn carries_on(was: CaseFile, now: CaseFile) -> Bool {
  now.groups.starts_with(was.groups)
    and now.advised.starts_with(was.advised)
    and (was.accusation is none or now == was)
}
