// How far a case has got, as its row in Case files and the tab's title say.
import ./archive { Summary }

pub table Status  | label: Str {
  open            | "open"
  ready_to_accuse | "ready to accuse"
  out_of_sniffs   | "out of sniffs"
  proved          | "proved"
  lucky           | "lucky"
  wrong           | "wrong"
}

// A Night Court case has no count, so it's never called ready, which would give its proof away.
pub fn status_of(file: Summary) -> Status {
  match file.outcome {
    some(:proved) => :proved
    some(:lucky) => :lucky
    some(:wrong) => :wrong
    none if file.remaining is some(1) => :ready_to_accuse
    none if file.sniffs == file.case.court.sniff_limit => :out_of_sniffs
    none => :open
  }
}
