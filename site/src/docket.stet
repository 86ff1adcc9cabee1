// Which case is open. The address names it, so that it can be shared.
import router
import ./courts { Court }
import ./saving
import ./trial { Case, CaseNumber, last_case_number }

// A link from before there were courts names none.
live linked_court = Court.from_name(router.query("court") else "") else Court.high
live linked_number = parse_number(router.query("case") else "")
live is_bare = router.query("court") is none and router.query("case") is none

// The case for an address that doesn't name one. The page's own links always do.
var default_case = case_in(if @is_bare { saving.archive.latest_court() } else { @linked_court })

pub live case = if @linked_number is some(number) {
  Case { court: @linked_court, number }
} else {
  @default_case
}

pub live court = @case.court
pub live file = saving.archive.file(@case)

task keep_case_in_address {
  run while @linked_number is none

  router.replace(link_to(@case))
}

pub fn link_to(target: Case) -> Href { "?court={target.court.name}&case={target.number}" }

fn parse_number(text: Str) -> CaseNumber? { CaseNumber.of(try text.to_int()) }

fn unplayed_case(chosen: Court) -> Case {
  claim result.court == chosen
  claim not saving.archive.has(result)
    or (every number: CaseNumber { saving.archive.has(Case { court: chosen, number }) })

  saving.archive.unplayed_from(chosen, 1 + Random.below(last_case_number))
}

fn case_in(chosen: Court) -> Case {
  claim result.court == chosen
  claim match saving.archive.case_to_resume(chosen) {
    some(latest) => result == latest
    none => not saving.archive.has(result)
      or (every number: CaseNumber { saving.archive.has(Case { court: chosen, number }) })
  }

  saving.archive.case_to_resume(chosen) else unplayed_case(chosen)
}

pub fn choose(chosen: Court) { router.push(link_to(case_in(chosen))) }

pub fn open_new_case() { router.push(link_to(unplayed_case(@court))) }
