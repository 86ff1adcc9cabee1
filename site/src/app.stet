import widgets/dialog { ConfirmDialog }
import widgets/tooltips { Tooltips }
import ./court
import ./desk { Desk }
import ./docket
import ./notebook_page { NotebookPage }
import ./report_sheet { ReportSheet }
import ./stage { Stage }

view Page() {
  <div class="game light">
    <header class="masthead">
      <h1>"The Deodorant Judge"</h1>
      <p class="case-number">"Case {docket.number}"</p>
    </header>
    <main>
      <div class="courtroom sheet">
        <Stage/>
        if court.report is some(report) { <ReportSheet report={report}/> } else { <Desk/> }
      </div>
      <NotebookPage/>
    </main>
    <ConfirmDialog/>
    <Tooltips/>
  </div>
}
