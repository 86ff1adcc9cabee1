// The final report.
import ./cast { name_of }
import ./charge { Charge, Seat }
import ./docket
import ./figure { Portrait }
import ./notebook { Notebook }
import ./share { ShareButton }
import ./trial { Report }
import ./wording { masking, par, reasoning }

pub view ReportSheet(report: Report, notebook: Notebook) {
  // Next case appears where Accuse was, so without a pause a double click would skip the report.
  var can_move_on = false

  task pause {
    await sleep(700ms)
    @can_move_on = true
  }

  <section class="report" aria-label="Final report" tabindex="-1" autofocus>
    <div class="finding">
      <h2 class="stamp {report.outcome.name}">{report.outcome.name}</h2>
      <ul class="accused" aria-label="Your accusation">
        for seat in Seat.all { <Accused report={report} seat={seat}/> }
      </ul>
      <small aria-hidden="true">"Your accusation"</small>
    </div>
    <div class="reasons">
      for sentence in reasoning(notebook, report) { <p>{sentence}</p> }
      if masking(notebook, report.truth) is some(sentence) { <p>{sentence}</p> }
      <p class="muted">{par(notebook.court, report.truth)}</p>
    </div>
    <div class="action-bar">
      <ShareButton outcome={report.outcome}/>
      <button class="main-action" disabled={not @can_move_on} on.click={docket.open_new_case()}>
        "Next case"
      </button>
    </div>
  </section>
}

view Accused(report: Report, seat: Seat) {
  person = Charge.of(report.accusation).person_in(seat) else return
  is_right = report.truth.names(person, seat.role)

  <li class={seat.role.name} class.mistaken={not is_right}>
    <Portrait person={person}/>
    <span>"{name_of(person)} {if is_right { "✓" } else { "✗" }}"</span>
  </li>
}
