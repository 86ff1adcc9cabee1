import ./court
import ./lineup { Lineup }
import ./sniff_bar { SniffBar }
import ./stage { Stage }

view Page() {
  <div class="game light">
    <header class="masthead">
      <h1>"The Deodorant Judge"</h1>
      <p class="case-number">"Case {court.number}"</p>
    </header>
    <main>
      <div class="courtroom sheet">
        <Stage/>
        <div class="desk">
          <p class="sniffs-left">"{court.trial.sniffs_left().with_noun("sniff", "sniffs")} left"</p>
          <Lineup/>
          <SniffBar/>
        </div>
      </div>
    </main>
  </div>
}
