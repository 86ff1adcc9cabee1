// The files of all the cases that have been played, which is what's saved between visits.
import json { Json }
import ./case_file { CaseFile, Move, carries_on }
import ./courts { Court }
import ./trial { Case, CaseNumber, last_case_number }

// The case that was played most recently comes last.
pub type Archive { pub readonly files: List<CaseFile> = [] }
  // No method loses a case, or anything that was done in one.
  claim every method {
    every case: Case {
      (@has(case) or not (old self).has(case)) and carries_on((old self).file(case), @file(case))
    }
  }

pub Archive is Json { is_saved = true }

pub fn Archive.new() -> Archive { Archive {} }

pub fn Archive.of(take files: List<CaseFile>) -> Archive { Archive { files } }

pub fn Archive.has(self, case: Case) -> Bool { @files.any(file => file.case() == case) }

// A case that hasn't been played has a blank file.
pub fn Archive.file(self, case: Case) -> CaseFile {
  claim result.case() == case
  claim if @files.any(file => file.case() == case) {
    @files.has(result)
  } else {
    result == CaseFile { court: case.court, number: case.number }
  }

  @files.first_where(file => file.case() == case)
    else CaseFile { court: case.court, number: case.number }
}

pub fn Archive.update(edit self, case: Case, move: Move) {
  claim @file(case) == (old self).file(case).after(move)
  claim every other: Case { other == case or @file(other) == (old self).file(other) }

  // An open case becomes the latest, and a closed one keeps its place.
  claim @files
    == if (old self).file(case).accusation is none {
      (old @files).filter(file => file.case() != case) + [@file(case)]
    } else {
      old @files
    }

  file = @file(case).after(move)
  if @file(case).accusation is not none { return }
  @files.retain(other => other.case() != case)
  @files.push(file)
}

// This archive, but with the other's files for these cases, which then count as the latest.
pub fn Archive.with_files_of(self, other: Archive, cases: [Case]) -> Archive {
  claim every case: Case {
    if cases.has(case) {
      result.has(case) == other.has(case) and result.file(case) == other.file(case)
    } else {
      result.has(case) == @has(case) and result.file(case) == @file(case)
    }
  }

  kept = @files.filter(file => not cases.has(file.case()))
  Archive { files: kept + other.files.filter(file => cases.has(file.case())) }
}

// The court that a bare address leads to.
pub fn Archive.latest_court(self) -> Court {
  claim result == if @files.is_empty() { Court.high } else { @files[@files.size - 1].court }

  @files.last()?.court else :high
}

// A court's latest case, if that's still open.
pub fn Archive.case_to_resume(self, court: Court) -> Case? {
  claim every case: Case {
    (result == some(case)) == (any at in 0..@files.size {
      @files[at].case() == case
        and case.court == court
        and @files[at].accusation is none
        and (every later in at + 1..@files.size { @files[later].court != court })
    })
  }

  latest = try @files.last_where(file => file.court == court)
  if latest.accusation is none { latest.case() } else { none }
}

// A court's first case from `start` on that hasn't been played, going around to case 1 if need be.
pub fn Archive.unplayed_from(self, court: Court, start: CaseNumber) -> Case {
  claim result.court == court
  claim not @has(result) or (every number: CaseNumber { @has(Case { court, number }) })
  claim @has(Case { court, number: start }) or result.number == start

  for number in start..=last_case_number {
    if not @has(Case { court, number }) { return Case { court, number } }
  }

  for number in 1..start {
    if not @has(Case { court, number }) { return Case { court, number } }
  }

  Case { court, number: start }
}
