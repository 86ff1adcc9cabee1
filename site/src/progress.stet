// How far a case has got, as its row in Case files and the tab's title say.
import ./archive { Summary }

pub table Status  | label: Str        | headline: Str {
  open            | "open"            | "Open"
  ready_to_accuse | "ready to accuse" | "Ready to accuse"
  out_of_sniffs   | "out of sniffs"   | "Out of sniffs"
  proved          | "proved"          | "Proved"
  lucky           | "lucky"           | "Lucky"
  wrong           | "wrong"           | "Wrong"
}

// A Night Court case has no count, so it's never called ready, which would give its proof away.
pub fn status_of(file: Summary) -> Status {
  match file.outcome {
    some(:proved) => :proved
    some(:lucky) => :lucky
    some(:wrong) => :wrong
    none if file.remaining is some(1) => :ready_to_accuse
    none if file.sniffs == file.case.court.sniff_limit => :out_of_sniffs
    none => :open
  }
}

// The news comes first, since a narrow tab shows only the start of its title.
pub fn title_of(file: Summary) -> Text {
  status = status_of(file)
  news: Text = if status == :open and file.remaining is some(count) {
    "{count.with_commas()} left"
  } else {
    status.headline
  }

  "{news} · {file.case.court.title}, case {file.case.number} · The Deodorant Judge"
}
