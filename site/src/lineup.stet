// The court's volunteers, as buttons.
import ./cast { name_of }
import ./docket
import ./figure { Portrait }
import ./game
import ./pencil { MarkButtons }
import ./smell { Person, Role }

pub view Lineup() {
  <div class="lineup of-{docket.court.headcount}" role="group" aria-label="Volunteers">
    for person in docket.court.volunteers() {
      <div class="place">
        <Card person={person}/>
        if not docket.court.is_aided { <MarkButtons person={person}/> }
      </div>
    }
  </div>
}

view Card(person: Person) {
  live standing = game.notebook?.standing(person)
  live charged_as = if game.mode == :accusing { game.charge.seat_of(person)?.role } else { none }
  live is_picked = @charged_as is not none or (game.mode == :testing and game.booth.has(person))

  <button
    class="plain volunteer"
    class.stinker={@charged_as == some(:stinker)}
    class.cologne={@charged_as == some(:cologne)}
    class.cleared={@standing is some(:cleared)}
    aria-label={name_of(person)}
    aria-describedby={if @standing is not none { "notes-on-{person}" }}
    aria-pressed={@is_picked}
    disabled={game.is_locked}
    on.click={game.pick(person)}
  >
    <Portrait person={person}/>
    <span class="name">{name_of(person)}</span>
    if @standing is some(standing) {
      <span class="notes" id="notes-on-{person}">
        match standing {
          :cleared => <span class="finding passes">"Cleared"</span>
          :exposed(role) => <span class="finding {role.name}">{role.label}</span>
          :suspected => for role in Role.all { <Odds person={person} role={role}/> }
        }
      </span>
    }
  </button>
}

view Odds(person: Person, role: Role) {
  odds = game.notebook?.odds(person, role) else return

  <span class="odds {role.name}" class.ruled-out={odds == 0} style.--odds="{odds}%">
    <span class="sr-only">"{role.label} "</span>
    if odds == 0 { "no" } else { "{odds}%" }
  </span>
}

pub view Legend() {
  <p class="legend">
    "Odds of "
    for role in Role.all { <span class="tag {role.name}">{role.name}</span> }
  </p>
}
