// The notebook as the player sees it.
import ./cast { name_of, names_of }
import ./game
import ./notebook { Notebook }
import ./pencil { FixedMarks }
import ./phrases { explanations_left }
import ./smell { Explanation, Person }
import ./sniff_grid { SniffGrid }
import ./wording { describe }

const longest_shortlist = 6

pub view NotebookPage() {
  <section class="notebook sheet" aria-label="Notebook">
    <header>
      <h2>"Notebook"</h2>
      if game.notebook?.remaining.size is some(count) {
        <p class="remaining">
          <strong>{count.with_commas()}</strong>
          " {explanations_left(count)}"
        </p>
      }
    </header>
    <SniffGrid/>
    if game.notebook is some(notebook) {
      <Deductions notebook={notebook}/>
      <FixedMarks/>
    } else {
      <p class="footnote">
        "The clerk has gone home, so the deducing is up to you. The rest of the notebook appears once you've made your accusation."
      </p>
    }
  </section>
}

view Deductions(notebook: Notebook) {
  <dl class="findings">
    <Finding label="Cleared" tone="passes" people={notebook.people_who_are(:cleared)}/>
    <Finding label="Stinkers" tone="stinker" people={notebook.people_who_are(:exposed(:stinker))}/>
    <Finding label="Cologne" tone="cologne" people={notebook.people_who_are(:exposed(:cologne))}/>
  </dl>
  if notebook.remaining.size <= longest_shortlist {
    <Shortlist explanations={notebook.remaining}/>
  } else {
    <p class="footnote">
      "An explanation is two stinkers and a cologne wearer that fit every sniff. Someone is cleared only when no explanation names them. Get down to one, and you have proof."
    </p>
  }
}

view Finding(label: Str, tone: Literal, people: [Person]) {
  <dt class="tag {tone}">{label}</dt>
  <dd class.muted={people.is_empty()}>
    if people.is_empty() { "nobody for certain" } else { {names_of(people)} }
  </dd>
}

view Shortlist(explanations: [Explanation]) {
  <ul class="shortlist" aria-label="Explanations left">
    for position, explanation in explanations key position {
      <li>
        <button
          aria-label={describe(explanation)}
          data-tip="Make this your theory"
          disabled={game.is_locked}
          on.click={game.adopt(explanation)}
        >
          <span class="tag stinker">{name_of(explanation.first)}</span>
          <span class="tag stinker">{name_of(explanation.second)}</span>
          <span class="tag cologne">{name_of(explanation.cologne)}</span>
        </button>
      </li>
    }
  </ul>
}
