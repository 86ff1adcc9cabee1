// The player's own marks. They're all in gray pencil, since color is for what the notebook finds.
import icons { Icon }
import ./case_file { Mark }
import ./cast { name_of, names_of }
import ./docket
import ./game
import ./smell { Person, Role }

pub table denial(role: Role) -> Str {
  :stinker => "not a stinker"
  :cologne => "not the cologne"
}

pub view MarkButtons(person: Person) {
  <div class="marks">
    for role in Role.all {
      <button
        class="plain"
        aria-label="Mark {name_of(person)} {denial(role)}"
        aria-pressed={docket.file.marks.has(Mark { person, role })}
        on.click={game.toggle_mark(Mark { person, role })}
      >
        <Symbol role={role}/>
      </button>
    }
  </div>
}

pub view MarkLegend() {
  <p class="mark-legend">
    "Pencil in"
    for role in Role.all { <span><Symbol role={role}/>{denial(role)}</span> }
  </p>
}

view Symbol(role: Role) {
  <span class="symbol">
    <Icon name={if role == :stinker { icons.wind } else { icons.spray_can }}/>
  </span>
}

// The marks as they were left when the case closed.
pub view FixedMarks() {
  for role in Role.all {
    people =
      docket.court.volunteers().filter(person => docket.file.marks.has(Mark { person, role }))
    if not people.is_empty() {
      <p class="fixed-marks">"You penciled “{denial(role)}” on {names_of(people)}."</p>
    }
  }
}
