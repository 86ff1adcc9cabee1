// The twenty volunteers, as buttons.
import ./cast { name_of }
import ./court
import ./figure { Portrait }
import ./smell { Person, everyone }

pub view Lineup() {
  <div class="lineup" role="group" aria-label="Volunteers">
    for person in everyone() { <Card person={person}/> }
  </div>
}

view Card(person: Person) {
  <button
    class="plain volunteer"
    aria-label={name_of(person)}
    aria-pressed={court.booth.has(person)}
    disabled={not court.can_fill_booth}
    on.click={court.toggle(person)}
  >
    <Portrait person={person}/>
    <span class="name">{name_of(person)}</span>
  </button>
}
