// Which case is open, and its saved file. The address names the case, so that it can be shared.
import router
import storage
import ./archive { Archive, Move, read_archive }
import ./trial { Case, CaseNumber, last_case_number }

live saved = storage.slot("deodorant-judge.cases", Archive(), from_text: read_archive)
pub live archive = @saved.value

// The case for an address that doesn't name one.
var default_number = @archive.case_to_resume(:high)?.number else unplayed_number()

live linked_number = parse_number(router.query("case") else "")
pub live number = @linked_number else @default_number
pub live case = Case { court: :high, number: @number }
pub live file = @archive.file(@case)

task keep_case_in_address {
  run while @linked_number is none

  router.replace("?case={@number}")
}

fn parse_number(text: Str) -> CaseNumber? { CaseNumber.of(try text.to_int()) }

fn unplayed_number() -> CaseNumber {
  claim not @archive.has(Case { court: :high, number: result })
    or (every other: CaseNumber { @archive.has(Case { court: :high, number: other }) })

  @archive.unplayed_from(:high, 1 + Random.below(last_case_number)).number
}

pub fn open_new_case() { router.push("?case={unplayed_number()}") }

// The move is made in the newest saved file, so that one from another tab isn't lost.
pub fn record(move: Move) {
  open_case = @case
  @saved.change(it => it.update(open_case, move))
}
