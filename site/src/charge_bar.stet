// The controls for an accusation.
import widgets/dialog
import ./cast { name_of }
import ./charge { Seat }
import ./court
import ./wording { assessment }

pub view ChargeBar() {
  <div class="action-bar">
    <div class="seats" role="group" aria-label="The accused">
      for seat in Seat.all { <SeatButton seat={seat}/> }
    </div>
    <button
      id="main-action"
      class="main-action"
      disabled={court.theory is none}
      on.click={accuse()}
    >
      "Accuse"
    </button>
    <p class="assessment" role="status">
      if court.theory is some(theory) {
        if court.notebook is some(notebook) {
          {assessment(notebook, theory)}
        } else {
          "Accuse them when you're ready."
        }
      } else {
        "Pick the {court.charge.open_seat.label.lower_ascii()} from the volunteers."
      }
    </p>
  </div>
}

view SeatButton(seat: Seat) {
  live name = court.charge.person_in(seat).map(name_of)

  <button
    class="plain seat {seat.role.name}"
    class.taken={@name is not none}
    aria-label="{seat.label}: {@name else "nobody"}"
    aria-pressed={court.charge.open_seat == seat}
    on.click={court.open_seat(seat)}
  >
    <small>{seat.role.label}</small>
    <strong>{@name else "?"}</strong>
  </button>
}

// An accusation is final, so anything that isn't known to be proof gets a second thought.
action accuse() {
  skip if running

  theory = court.theory else return
  seen = court.sniffs
  if not court.is_still_open_with(seen) { return }
  is_sure = match court.notebook {
    some(notebook) if notebook.proves(theory) => true
    some(notebook) => await dialog.confirm(
      "Accuse without proof?",
      detail: "{assessment(notebook, theory)} You get only one accusation.",
      accept: "Accuse anyway",
      decline: "Not yet",
    )
    none => await dialog.confirm(
      "Is that your final answer?",
      detail: "You get only one accusation.",
      accept: "Accuse them",
      decline: "Not yet",
    )
  }

  if is_sure and court.is_still_open_with(seen) { court.accuse(theory) }
}

// The question was about the notebook as it stood, and goes with the action that asked it.
task withdraw_question {
  restart on court.sniffs, court.report

  accuse.stop()
}
