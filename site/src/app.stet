import widgets/dialog { ConfirmDialog }
import widgets/toasts { ToastList }
import widgets/tooltips { Tooltips }
import ./desk { Desk }
import ./docket
import ./game
import ./keys
import ./layout { layout_of }
import ./masthead { Masthead }
import ./notebook { Notebook }
import ./notebook_page { NotebookPage }
import ./progress { title_of }
import ./report_sheet { ReportSheet }
import ./saving
import ./sound
import ./stage { Stage }
import ./summary { summary_of }

// No handler spends the only accusation unless the notebook proves those names, or the player has
// been warned and has said yes.
claim before saving.record(_, move) {
  if move is :accuse(names) {
    Notebook.proves(_, names) returned true or dialog.confirm returned true
  }
}

// Nothing else is saved but the mute button's setting, so no handler can go around the archive.
claim never uses Storage.set except [saving.record, sound.toggle]

view Page() {
  live layout = layout_of(docket.court, game.report is not none)

  <title>{title_of(summary_of(docket.file))}</title>
  <div class="game light {@layout.name}" on.keydown={keys.press(event)}>
    <Masthead/>
    <main>
      <div class="courtroom sheet">
        <Stage/>
        if game.report is some(report) and game.notebook is some(notebook) {
          <ReportSheet report={report} notebook={notebook}/>
        } else {
          <Desk/>
        }
      </div>
      <NotebookPage/>
    </main>
    if saving.is_warning_of_failed_save {
      <p class="save-warning" role="alert">
        <span>"Your changes couldn't be saved on this device."</span>
        <button class="plain" on.click={saving.dismiss_failed_save_warning()}>"Dismiss"</button>
      </p>
    }
    <ConfirmDialog/>
    <ToastList/>
    <Tooltips/>
  </div>
}
