// The controls for an accusation.
import widgets/dialog
import ./cast { name_of }
import ./charge { Seat }
import ./game
import ./saving
import ./wording { assessment }

pub view ChargeBar() {
  <div class="action-bar">
    <div class="seats" role="group" aria-label="The accused">
      for seat in Seat.all { <SeatButton seat={seat}/> }
    </div>
    <button id="main-action" class="main-action" disabled={game.theory is none} on.click={accuse()}>
      "Accuse"
    </button>
    <p class="assessment" role="status">
      if game.theory is some(theory) {
        if game.notebook is some(notebook) {
          {assessment(notebook, theory)}
        } else {
          "Accuse them when you're ready."
        }
      } else {
        "Pick the {game.charge.open_seat.label.lower_ascii()} from the volunteers."
      }
    </p>
  </div>
}

view SeatButton(seat: Seat) {
  live name = game.charge.person_in(seat).map(name_of)

  <button
    class="plain seat {seat.role.name}"
    class.taken={@name is not none}
    aria-label="{seat.label}: {@name else "nobody"}"
    aria-pressed={game.charge.open_seat == seat}
    on.click={game.open_seat(seat)}
  >
    <small>{seat.role.label}</small>
    <strong>{@name else "?"}</strong>
  </button>
}

// An accusation is final, so anything that isn't known to be proof gets a second thought.
action accuse() {
  skip if running

  theory = game.theory else return
  seen = game.sniffs

  // This tab may have missed another's sniff or accusation, so it looks before it asks, and again
  // before it accuses.
  saving.catch_up()
  if not game.is_open_with(seen) { return }
  is_sure = match game.notebook {
    some(notebook) if notebook.proves(theory) => true
    some(notebook) => await dialog.confirm(
      "Accuse without proof?",
      detail: "{assessment(notebook, theory)} You get only one accusation.",
      accept: "Accuse anyway",
      decline: "Not yet",
    )
    none => await dialog.confirm(
      "Is that your final answer?",
      detail: "You get only one accusation.",
      accept: "Accuse them",
      decline: "Not yet",
    )
  }

  if not is_sure { return }
  saving.catch_up()
  if game.is_open_with(seen) { game.accuse(theory) }
}

// The question was about the notebook as it stood, and goes with the action that asked it.
task withdraw_question {
  restart on game.sniffs, game.report

  accuse.stop()
}
