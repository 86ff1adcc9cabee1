// The Case files dialog: the player's record, and a way back to any case.
import extra/data_table
import widgets/dialog
import ./courts { Court }
import ./docket
import ./phrases { case_name, effort, explanations_left }
import ./progress { status_of }
import ./saving
import ./summary { Summary, summaries_of, tally }
import ./trial { Outcome }

pub view CaseList(on.close) {
  live summaries = summaries_of(saving.archive)

  <dialog.Dialog aria-label="Case files" on.close={on.close()}>
    <h2>"Case files"</h2>
    <Tallies summaries={@summaries}/>
    if @summaries.is_empty() {
      <p>"Nothing is on file yet. A case is filed at its first sniff."</p>
    }
    <ul class="files">
      for summary in @summaries {
        status = status_of(summary)
        <li class.open={summary.outcome is none}>
          <a href={docket.link_to(summary.case)} on.click={on.close()}>{case_name(summary.case)}</a>
          <span class="muted">{effort(summary)}</span>
          if summary.remaining is some(count) {
            <span class="count">"{count.with_commas()} {explanations_left(count)}"</span>
          }
          <b class={status.name}>{status.label}</b>
        </li>
      }
    </ul>
    <footer>
      <button on.click={on.close()}>"Close"</button>
      <button
        class="primary"
        on.click={
          docket.open_new_case()
          on.close()
        }
      >
        "Start a new case"
      </button>
    </footer>
  </dialog.Dialog>
}

view Tallies(summaries: [Summary]) {
  live columns = [data_table.column("court", "Court", sortable: false)]
    + Outcome.all.map(it => data_table.column(it.name, it.name, sortable: false, numeric: true))

  live tallies = data_table.table(
    Court.all.map(court => tally(summaries, court)),
    row => row.court.name,
    @columns,
  )

  <data_table.Table table={@tallies} label="Outcomes in each court" cards={false} class="tally">
    view cell(row, field) {
      if Outcome.from_name(field) is some(outcome) {
        <b class={outcome.name}>{@tallies.cell_text(row, field)}</b>
      } else {
        {row.court.title}
      }
    }
  </data_table.Table>
}
