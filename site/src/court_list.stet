// The choice of court.
import widgets/dialog
import ./courts { Court }
import ./docket

table whom_it_suits(court: Court) -> Str {
  :small  => "For newcomers. There are sniffs to spare, so you can learn as you go."
  :county => "For players who know the ropes. There's a little room for error."
  :high   => "For the meticulous. Every sniff has to count."
  :night  => "For those who want no help. The clerk has gone home, and you do the deducing."
}

pub view CourtList(on.close) {
  <dialog.Dialog aria-label="Choose a court" on.close={on.close()}>
    <h2>"Choose a court"</h2>
    <ul class="courts">
      for court in Court.all {
        <li>
          <button
            class="plain"
            aria-label={court.title}
            aria-describedby="size-of-{court.name} about-{court.name}"
            aria-current={court == docket.court}
            on.click={
              docket.choose(court)
              on.close()
            }
          >
            <strong>{court.title}</strong>
            <small id="size-of-{court.name}">
              "{court.headcount} volunteers, {court.sniff_limit} sniffs"
            </small>
            <span id="about-{court.name}">{whom_it_suits(court)}</span>
          </button>
        </li>
      }
    </ul>
    <footer><button on.click={on.close()}>"Close"</button></footer>
  </dialog.Dialog>
}
