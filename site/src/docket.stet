// Which case is open, and its saved file. The address names the case, so that it can be shared.
import router
import storage
import ./archive { Archive, Move, read_archive }
import ./trial { CaseNumber, last_case_number }

live saved = storage.slot("deodorant-judge.cases", Archive(), from_text: read_archive)
pub live archive = @saved.value

// The case for an address that doesn't name one.
var default_number = @archive.case_to_resume() else unplayed_number()

live linked_number = parse_number(router.query("case") else "")
pub live number = @linked_number else @default_number
pub live file = @archive.file(@number)

task keep_case_in_address {
  run while @linked_number is none

  router.replace("?case={@number}")
}

fn parse_number(text: Str) -> CaseNumber? { CaseNumber.of(try text.to_int()) }

fn unplayed_number() -> CaseNumber {
  claim not @archive.has(result) or (every case: CaseNumber { @archive.has(case) })

  @archive.unplayed_from(1 + Random.below(last_case_number))
}

pub fn open_new_case() { router.push("?case={unplayed_number()}") }

// The move is made in the newest saved file, so that one from another tab isn't lost.
pub fn record(move: Move) {
  case = @number
  @saved.change(it => it.update(case, move))
}
