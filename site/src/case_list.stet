// The Case files dialog: the player's record, and a way back to any case.
import extra/data_table
import widgets/dialog
import ./courts { Court }
import ./docket
import ./progress { status_of }
import ./summary { Summary, summaries_of, tally }
import ./trial { Outcome }

pub view CaseList(on.close) {
  live files = summaries_of(docket.archive)

  <dialog.Dialog aria-label="Case files" on.close={on.close()}>
    <h2>"Case files"</h2>
    <Tallies files={@files}/>
    if @files.is_empty() {
      <p>"Nothing is on file yet. A case is filed at its first sniff."</p>
    }
    <ul class="files">
      for file in @files {
        status = status_of(file)
        <li class.open={file.outcome is none}>
          <a href={docket.link_to(file.case)} on.click={on.close()}>
            "{file.case.court.title}, case {file.case.number}"
          </a>
          <span class="muted">{effort(file)}</span>
          if file.remaining is some(count) {
            <span class="count">
              {count.with_commas()}
              if count == 1 { " explanation left" } else { " explanations left" }
            </span>
          }
          <b class={status.name}>{status.label}</b>
        </li>
      }
    </ul>
    <footer>
      <button on.click={on.close()}>"Close"</button>
      <button
        class="primary"
        on.click={
          docket.open_new_case()
          on.close()
        }
      >
        "Start a new case"
      </button>
    </footer>
  </dialog.Dialog>
}

view Tallies(files: [Summary]) {
  live columns = [data_table.column("court", "Court", sortable: false)]
    + Outcome.all.map(it => data_table.column(it.name, it.name, sortable: false, numeric: true))

  live tallies =
    data_table.table(Court.all.map(court => tally(files, court)), row => row.court.name, @columns)

  <data_table.Table table={@tallies} label="Outcomes in each court" cards={false} class="tally">
    view cell(row, field) {
      if Outcome.from_name(field) is some(outcome) {
        <b class={outcome.name}>{@tallies.cell_text(row, field)}</b>
      } else {
        {row.court.title}
      }
    }
  </data_table.Table>
}

pub fn effort(file: Summary) -> Text {
  hints = if file.case.court.is_aided { file.hints.with_noun("hint", "hints") } else { "unaided" }
  "{file.sniffs.with_noun("sniff", "sniffs")}, {hints}"
}
