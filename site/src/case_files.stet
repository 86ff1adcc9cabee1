// The player's record, and a way back to any case.
import widgets/dialog
import ./archive { Summary }
import ./docket
import ./trial { Outcome }

pub view CaseFiles(on.close) {
  live files = docket.archive.summaries()

  <dialog.Dialog aria-label="Case files" on.close={on.close()}>
    <h2>"Case files"</h2>
    <dl class="tally">
      for outcome in Outcome.all {
        <div class={outcome.name}>
          <dt>{outcome.name}</dt>
          <dd>{@files.count(file => file.outcome == some(outcome))}</dd>
        </div>
      }
    </dl>
    if @files.is_empty() {
      <p>"Nothing is on file yet. A case is filed at its first sniff."</p>
    }
    <ul class="files">
      for file in @files {
        <li>
          <a href={docket.link_to(file.case)} on.click={on.close()}>"Case {file.case.number}"</a>
          <span class="muted">{effort(file)}</span>
          <b class={file.outcome?.name else "open"}>{file.outcome?.name else "open"}</b>
        </li>
      }
    </ul>
    <footer>
      <button on.click={on.close()}>"Close"</button>
      <button
        class="primary"
        on.click={
          docket.open_new_case()
          on.close()
        }
      >
        "Start a new case"
      </button>
    </footer>
  </dialog.Dialog>
}

pub fn effort(file: Summary) -> Text {
  "{file.sniffs.with_noun("sniff", "sniffs")}, {file.hints.with_noun("hint", "hints")}"
}
