// The notebook's grid, with a row for each sniff and a column for each volunteer.
import ./cast { initial_of, name_of, names_of }
import ./court
import ./notebook { Sniff }
import ./smell { Group, everyone }
import ./trial { sniff_limit }

pub view SniffGrid() {
  live progress = court.notebook.progress()
  live cleared = Group.of(court.notebook.people_who_are(:cleared))

  <table class="sniff-grid" aria-label="Sniffs">
    <thead>
      <tr>
        <th class="position"><span class="sr-only">"Sniff number"</span></th>
        for person in everyone() {
          <th class.cleared={@cleared.has(person)} abbr={name_of(person)}>{initial_of(person)}</th>
        }
        <th class="verdict">"Smell"</th>
        <th class="left">"Left"</th>
      </tr>
    </thead>
    <tbody>
      for position in 0..sniff_limit {
        if court.notebook.sniffs.get(position) is some(sniff) {
          <SniffRow
            position={position}
            sniff={sniff}
            left={@progress[position + 1]}
            cleared={@cleared}
          />
        } else {
          is_next = position == court.notebook.sniffs.size
          <tr class="penciled">
            <th scope="row">{position + 1}</th>
            <Cells group={if is_next { court.booth } else { Group() }} cleared={@cleared}/>
            <td colspan="2"></td>
          </tr>
        }
      }
    </tbody>
  </table>
}

view SniffRow(position: Int, sniff: Sniff, left: Size, cleared: Group) {
  <tr class="inked {sniff.verdict.name}">
    <th scope="row">
      <button
        class="plain reuse"
        aria-label="Reuse group {position + 1}"
        data-tip="Put back in the booth: {names_of(sniff.group.members())}"
        disabled={not court.can_fill_booth}
        on.click={court.fill_booth(sniff.group)}
      >
        {position + 1}
      </button>
    </th>
    <Cells group={sniff.group} cleared={cleared}/>
    <td class="verdict">{sniff.verdict.name}</td>
    <td class="left">{left.with_commas()}</td>
  </tr>
}

view Cells(group: Group, cleared: Group) {
  for person in everyone() {
    <td class="cell" class.cleared={cleared.has(person)}>
      if group.has(person) { <span class="member">{initial_of(person)}</span> }
    </td>
  }
}
