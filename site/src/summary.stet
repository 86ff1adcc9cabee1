// How cases went, in brief: the rows and the tallies of Case files.
import fields
import ./archive { Archive }
import ./case_file { CaseFile, are_sniffs_of, taken }
import ./courts { Court }
import ./notebook { Sniff, fits }
import ./quick_search { count_fitting, is_proved_by }
import ./smell { Group }
import ./trial { Case, Outcome, culprits_of }

// A case's outcome is none while it's open.
pub data Summary {
  key case: Case,
  outcome: Outcome?,
  sniffs: Size,
  hints: Size,
  // The count at the head of an open case's notebook. The Night Court's has none.
  remaining: Size?,
}

// This doesn't replay the case, since the list of cases would be slow if it replayed them all.
pub fn summary_of(file: CaseFile) -> Summary {
  claim if file.replay() returns trial {
    result.outcome == trial.report()?.outcome and result.sniffs == trial.notebook.sniffs.size
  }

  // An open case has a count just when its own page shows one, and the two are the same.
  claim if file.replay() returns trial {
    result.remaining
      == if file.accusation is none { trial.full_notebook()?.remaining.size } else { none }
  }

  claim if file.court == :night and file.accusation is none {
    result.outcome is none and result.remaining is none
  }

  claim result.case == file.case() and result.hints == file.advised.size

  truth = culprits_of(file.case())
  var sniffs = List<Sniff>()
  for at, people in file.groups {
    invariant are_sniffs_of(sniffs, taken(file.court, file.groups[..at]))
    invariant fits(truth, file.court, sniffs)

    if people.is_empty() or sniffs.size == file.court.sniff_limit { continue }
    group = Group.of(people)
    sniffs.push(Sniff { group, verdict: truth.verdict_on(group) })
  }

  outcome: Outcome? = match file.accusation {
    none => none
    some(names) if names != truth => some(:wrong)
    some(_) => some(if is_proved_by(truth, file.court, sniffs) { :proved } else { :lucky })
  }

  is_counted = file.court.is_aided and file.accusation is none
  remaining = if is_counted { some(count_fitting(file.court, sniffs)) } else { none }
  Summary { case: file.case(), outcome, sniffs: sniffs.size, hints: file.advised.size, remaining }
}

// The player's record, with the latest case first.
pub fn summaries_of(archive: Archive) -> List<Summary> {
  // Every case on file is listed once, as it would be if it were opened.
  claim every case: Case {
    result.any(summary => summary.case == case) == archive.has(case)
  }

  claim result.all_distinct(summary => summary.case)
  claim every summary in result { summary == summary_of(archive.file(summary.case)) }

  var summaries = List<Summary>(), listed = Set<Case>()
  for at, file in archive.files {
    invariant every case: Case {
      listed.has(case) == archive.files[..at].any(it => it.case() == case)
    }

    invariant every case: Case { listed.has(case) == summaries.any(it => it.case == case) }

    invariant summaries.all_distinct(summary => summary.case)
    invariant every summary in summaries { summary == summary_of(archive.file(summary.case)) }

    if not listed.has(file.case()) {
      listed.add(file.case())
      summaries.push(summary_of(file))
    }
  }

  summaries.reversed()
}

// How many of a court's cases ended in each way.
pub data Tally { court: Court, proved: Size, lucky: Size, wrong: Size }

pub Tally is fields.Fields

pub fn tally(summaries: [Summary], court: Court) -> Tally {
  spec own = summaries.filter(summary => summary.case.court == court)
  claim result.court == court
  claim result.proved == own.count(summary => summary.outcome == some(:proved))
  claim result.lucky == own.count(summary => summary.outcome == some(:lucky))
  claim result.wrong == own.count(summary => summary.outcome == some(:wrong))

  outcomes = summaries.filter(it => it.case.court == court).map(it => it.outcome)
  Tally {
    court,
    proved: outcomes.count(it => it == some(:proved)),
    lucky: outcomes.count(it => it == some(:lucky)),
    wrong: outcomes.count(it => it == some(:wrong)),
  }
}
