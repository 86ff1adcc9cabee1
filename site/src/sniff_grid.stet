// The notebook's grid, with a row for each sniff and a column for each volunteer.
import ./cast { initial_of, name_of, names_of }
import ./docket
import ./game
import ./notebook { Sniff }
import ./smell { Group, Person, Role }

// The columns that are lit up are the player's theory, or the truth once it's known.
live featured = if game.report is some(report) { some(report.truth) } else { game.theory }

fn is_featured(person: Person, role: Role) -> Bool { @featured?.names(person, role) else false }

pub view SniffGrid() {
  live progress = game.notebook?.progress()
  live cleared = Group.of(game.notebook?.people_who_are(:cleared) else [])

  <table class="sniff-grid" aria-label="Sniffs">
    <colgroup>
      <col/>
      for person in docket.court.volunteers() {
        <col
          class.stinker={is_featured(person, :stinker)}
          class.cologne={is_featured(person, :cologne)}
        />
      }
    </colgroup>
    <thead>
      <tr>
        <th class="position"><span class="sr-only">"Sniff number"</span></th>
        for person in docket.court.volunteers() {
          <th class.cleared={@cleared.has(person)} abbr={name_of(person)}>{initial_of(person)}</th>
        }
        <th class="verdict">"Smell"</th>
        if @progress is not none { <th class="left">"Left"</th> }
      </tr>
    </thead>
    <tbody>
      for position in 0..docket.court.sniff_limit {
        if game.sniffs.get(position) is some(sniff) {
          <SniffRow
            position={position}
            sniff={sniff}
            left={@progress.map(counts => counts[position + 1])}
            cleared={@cleared}
          />
        } else {
          is_next = position == game.sniffs.size and game.report is none
          <tr class="penciled">
            <th scope="row">{position + 1}</th>
            <Cells group={if is_next { game.booth } else { Group() }} cleared={@cleared}/>
            <td colspan={if @progress is none { 1 } else { 2 }}></td>
          </tr>
        }
      }
    </tbody>
  </table>
}

view SniffRow(position: Int, sniff: Sniff, left: Size?, cleared: Group) {
  live is_objection =
    game.notebook is not none and game.theory is some(theory) and not sniff.agrees_with(theory)
  live is_masked = game.report is some(report) and report.truth.masks(sniff.group)

  <tr class="inked {sniff.verdict.name}" class.objection={@is_objection}>
    <th scope="row">
      <button
        class="plain reuse"
        aria-label="Reuse group {position + 1}"
        data-tip="Put back in the booth: {names_of(sniff.group.members())}"
        disabled={not game.can_fill_booth}
        on.click={game.fill_booth(sniff.group)}
      >
        {position + 1}
      </button>
    </th>
    <Cells group={sniff.group} cleared={cleared}/>
    <td class="verdict" class.cologne={@is_masked}>
      if @is_masked { "masked" } else { {sniff.verdict.name} }
    </td>
    if left is some(count) { <td class="left">{count.with_commas()}</td> }
  </tr>
}

view Cells(group: Group, cleared: Group) {
  for person in docket.court.volunteers() {
    <td class="cell" class.cleared={cleared.has(person)}>
      if group.has(person) { <span class="member">{initial_of(person)}</span> }
    </td>
  }
}
