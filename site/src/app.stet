import widgets/dialog { ConfirmDialog }
import widgets/toasts { ToastList }
import widgets/tooltips { Tooltips }
import ./court
import ./desk { Desk }
import ./keys
import ./masthead { Masthead }
import ./notebook_page { NotebookPage }
import ./report_sheet { ReportSheet }
import ./stage { Stage }

view Page() {
  <div class="game light" on.keydown={keys.press(event)}>
    <Masthead/>
    <main>
      <div class="courtroom sheet">
        <Stage/>
        if court.report is some(report) { <ReportSheet report={report}/> } else { <Desk/> }
      </div>
      <NotebookPage/>
    </main>
    <ConfirmDialog/>
    <ToastList/>
    <Tooltips/>
  </div>
}
