// How far a case has got, as its row in Case files and the tab's title say.
import ./case_file { CaseFile }
import ./phrases { case_name }
import ./summary { Summary, summary_of }
import ./trial { culprits_of }

pub table Status  | label: Str        | headline: Str {
  open            | "open"            | "Open"
  ready_to_accuse | "ready to accuse" | "Ready to accuse"
  out_of_sniffs   | "out of sniffs"   | "Out of sniffs"
  proved          | "proved"          | "Proved"
  lucky           | "lucky"           | "Lucky"
  wrong           | "wrong"           | "Wrong"
}

// A Night Court case has no count, so it's never called ready, which would give its proof away.
pub fn status_of(summary: Summary) -> Status {
  match summary.outcome {
    some(:proved) => :proved
    some(:lucky) => :lucky
    some(:wrong) => :wrong
    none if summary.remaining is some(1) => :ready_to_accuse
    none if summary.sniffs == summary.case.court.sniff_limit => :out_of_sniffs
    none => :open
  }
}

// The news comes first, since a narrow tab shows only the start of its title.
pub fn title_of(summary: Summary) -> Text {
  status = status_of(summary)
  news: Text = if status == :open and summary.remaining is some(count) {
    "{count.with_commas()} left"
  } else {
    status.headline
  }

  "{news} · {case_name(summary.case)} · The Deodorant Judge"
}

// The status is the first that applies to the case as its own page has it.
pub proof fn status_agrees_with_page(file: CaseFile) {
  claim if file.replay() returns trial and summary_of(file) returns summary {
    status_of(summary) == match trial.report()?.outcome {
      some(:proved) => Status.proved
      some(:lucky) => Status.lucky
      some(:wrong) => Status.wrong
      none if trial.full_notebook()?.is_solved() else false => Status.ready_to_accuse
      none if trial.sniffs_left() == 0 => Status.out_of_sniffs
      none => Status.open
    }
  }
}

// A player who is told that a case is ready never has to guess.
pub proof fn ready_means_proof(file: CaseFile) {
  claim if file.replay() returns trial and summary_of(file) returns summary {
    if status_of(summary) == :ready_to_accuse { trial.notebook.proves(culprits_of(file.case())) }
  }
}

// However an open Night Court case was played, its row and its title tell only how many sniffs
// were spent.
pub proof fn night_gives_nothing_away(file: CaseFile, other: CaseFile) {
  require file.court == :night and file.accusation is none and other.accusation is none
  require other.case() == file.case() and other.advised == file.advised
  claim if summary_of(file) returns summary and summary_of(other) returns other_summary {
    if summary.sniffs == other_summary.sniffs {
      summary == other_summary and title_of(summary) == title_of(other_summary)
    }
  }
}
