// Which case is open, and its saved file. The address names the case, so that it can be shared.
import router
import storage
import widgets/toasts
import ./archive { Archive }
import ./case_file { Move }
import ./courts { Court }
import ./salvage { read_archive }
import ./shelf { Shelf }
import ./trial { Case, CaseNumber, last_case_number }

const storage_key = "deodorant-judge.cases"

// A slot whose save has failed stops hearing other tabs, so the one that listens never saves.
live reader =
  storage.slot(storage_key, Archive(), from_text: read_archive, on.outside_change: catch_up())

live writer = storage.slot(storage_key, Archive(), from_text: read_archive, shows_notice: false)

var shelf = Shelf(@reader.value)
pub live archive = @shelf.archive

// A slot's own notice stays away once it's dismissed, however many more moves go unsaved.
pub var is_warning = false

// A link from before there were courts names none.
live linked_court = Court.from_name(router.query("court") else "") else Court.high
live linked_number = parse_number(router.query("case") else "")
live is_bare = router.query("court") is none and router.query("case") is none

// The case for an address that doesn't name one. The page's own links always do.
var default_case = case_in(if @is_bare { @archive.latest_court() } else { @linked_court })

pub live case = if @linked_number is some(number) {
  Case { court: @linked_court, number }
} else {
  @default_case
}

pub live court = @case.court
pub live file = @archive.file(@case)

task keep_case_in_address {
  run while @linked_number is none

  router.replace(link_to(@case))
}

pub fn link_to(target: Case) -> Href { "?court={target.court.name}&case={target.number}" }

fn parse_number(text: Str) -> CaseNumber? { CaseNumber.of(try text.to_int()) }

fn unplayed_case(chosen: Court) -> Case {
  claim result.court == chosen
  claim not @archive.has(result)
    or (every number: CaseNumber { @archive.has(Case { court: chosen, number }) })

  @archive.unplayed_from(chosen, 1 + Random.below(last_case_number))
}

fn case_in(chosen: Court) -> Case {
  claim result.court == chosen
  claim match @archive.case_to_resume(chosen) {
    some(latest) => result == latest
    none => not @archive.has(result)
      or (every number: CaseNumber { @archive.has(Case { court: chosen, number }) })
  }

  @archive.case_to_resume(chosen) else unplayed_case(chosen)
}

pub fn choose(chosen: Court) { router.push(link_to(case_in(chosen))) }

pub fn open_new_case() { router.push(link_to(unplayed_case(@court))) }

// Takes in what other tabs have saved, even if this one was frozen and didn't hear of it.
pub fn catch_up() {
  @reader.read_again()
  dropped = @shelf.take_in(@reader.value)
  if dropped.is_empty() { return }
  cases = dropped.map(it => "{it.court.title}, case {it.number}").join(" and in ")
  toasts.show(
    "Another tab has moved in {cases}, so the moves that this tab couldn't save there were dropped.",
    kind: :warning,
    duration: 0s,
  )
}

// The move is made in the newest saved file, so that one from another tab isn't lost. Any earlier
// moves that couldn't be saved go with it.
pub fn record(move: Move) {
  catch_up()
  @shelf.play(@case, move)
  @writer.set(@archive)
  @is_warning = @writer.has_failed
  catch_up()
}

pub fn dismiss_warning() { @is_warning = false }
