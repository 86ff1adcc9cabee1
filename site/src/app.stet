import widgets/tooltips { Tooltips }
import ./court
import ./lineup { Legend, Lineup }
import ./notebook_page { NotebookPage }
import ./sniff_bar { SniffBar }
import ./stage { Stage }

view Page() {
  <div class="game light">
    <header class="masthead">
      <h1>"The Deodorant Judge"</h1>
      <p class="case-number">"Case {court.number}"</p>
    </header>
    <main>
      <div class="courtroom sheet">
        <Stage/>
        <div class="desk">
          <div class="desk-top">
            <p class="sniffs-left">
              "{court.trial.sniffs_left().with_noun("sniff", "sniffs")} left"
            </p>
            <Legend/>
          </div>
          <Lineup/>
          <SniffBar/>
        </div>
      </div>
      <NotebookPage/>
    </main>
    <Tooltips/>
  </div>
}
