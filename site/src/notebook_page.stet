// The notebook as the player sees it.
import ./cast { name_of, names_of }
import ./court
import ./notebook { Standing }
import ./sniff_grid { SniffGrid }
import ./wording { describe }

const longest_shortlist = 6

pub view NotebookPage() {
  live count = court.notebook.remaining.size

  <section class="notebook sheet" aria-label="Notebook">
    <header>
      <h2>"Notebook"</h2>
      <p class="remaining">
        <strong>{@count.with_commas()}</strong>
        if @count == 1 { " explanation left" } else { " explanations left" }
      </p>
    </header>
    <SniffGrid/>
    <dl class="findings">
      <Finding label="Cleared" tone="passes" standing={:cleared}/>
      <Finding label="Stinkers" tone="stinker" standing={:exposed(:stinker)}/>
      <Finding label="Cologne" tone="cologne" standing={:exposed(:cologne)}/>
    </dl>
    if @count <= longest_shortlist {
      <Shortlist/>
    } else {
      <p class="footnote">
        "An explanation is two stinkers and a cologne wearer that fit every sniff. Someone is cleared only when no explanation names them. Get down to one, and you have proof."
      </p>
    }
  </section>
}

view Finding(label: Str, tone: Literal, standing: Standing) {
  live people = court.notebook.people_who_are(standing)

  <dt class="tag {tone}">{label}</dt>
  <dd class.muted={@people.is_empty()}>
    if @people.is_empty() { "nobody for certain" } else { {names_of(@people)} }
  </dd>
}

view Shortlist() {
  <ul class="shortlist" aria-label="Explanations left">
    for position, explanation in court.notebook.remaining key position {
      <li>
        <button
          aria-label={describe(explanation)}
          data-tip="Make this your theory"
          disabled={court.is_locked}
          on.click={court.adopt(explanation)}
        >
          <span class="tag stinker">{name_of(explanation.first)}</span>
          <span class="tag stinker">{name_of(explanation.second)}</span>
          <span class="tag cologne">{name_of(explanation.cologne)}</span>
        </button>
      </li>
    }
  </ul>
}
