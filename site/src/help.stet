// How to play.
import widgets/dialog
import widgets/shortcuts { KeyCaps }
import ./courts { Court }
import ./figure { Portrait }
import ./keys { key_of }
import ./notebook { Notebook }
import ./phrases { spelled }
import ./smell { Explanation, Group, Person }

// The examples get their verdicts from the real rule, on this made-up case. Every court calls
// these people.
const pretend = Explanation { first: 6, second: 7, cologne: 4 }

pub view Help(court: Court, on.close) {
  live sniffs = "{spelled(court.sniff_limit)} sniffs"
  live explanations = Notebook(court).remaining.size.with_commas()

  <dialog.Dialog aria-label="How to play" class="help" on.close={on.close()}>
    <h2 tabindex="-1" autofocus>"How to play"</h2>
    <p>
      "Of the {spelled(court.headcount)} volunteers in this court, two have a failed deodorant, and a third wears an overpowering cologne. Send any group into the booth, and the judge says whether it stinks. His nose is good for {@sniffs}."
    </p>
    <div class="examples">
      <Example people={[0, 1, 2]} caption="No stinker"/>
      <Example people={[0, 1, 6]} caption="A stinker"/>
      <Example people={[0, 4, 6]} caption="A stinker and the cologne"/>
    </div>
    <p>
      "So a pass may be a cover-up, but a stink tells you two things: a stinker is inside, and the cologne is not."
    </p>
    <p>
      "There are {@explanations} explanations to start with, and {@sniffs} are "
      if court == :high { "only just enough" } else { "enough, if you spend them well" }
      ". Overlap your groups so that each sniff cuts what's left about in half."
    </p>
    if not court.is_aided {
      <p>
        "The clerk has gone home. Until you accuse, the notebook has only the groups and their verdicts, and nothing tells you whether you have proof. Use the two buttons under a volunteer to pencil “not a stinker” or “not the cologne”, and again to rub it out. Marks are free, and nobody checks them."
      </p>
    }
    <p>
      "You get one accusation. If it's right and nothing else fits your sniffs, it's "
      <b class="proved">"proved"</b>
      ". If it's right but something else fits too, you were "
      <b class="lucky">"lucky"</b>
      "."
    </p>
    <p class="muted wide-only">
      "Type "
      <KeyCaps keys="a"/>
      " to "
      <KeyCaps keys={key_of(court.headcount - 1)}/>
      " to pick volunteers, then "
      <KeyCaps keys="enter"/>
      " to sniff or accuse. "<KeyCaps keys="backspace"/>" empties the booth."
      if not court.is_aided {
        " Type "
        <KeyCaps keys="1"/>
        " and then an initial for “not a stinker”, or "
        <KeyCaps keys="2"/>
        " and an initial for “not the cologne”."
      }
    </p>
    <footer><button class="primary" on.click={on.close()}>"Got it"</button></footer>
  </dialog.Dialog>
}

view Example(people: [Person], caption: Str) {
  verdict = pretend.verdict_on(Group.of(people))

  <figure>
    <div class="people">
      for person in people {
        <div class={pretend.role_of(person)?.name else "innocent"}><Portrait person={person}/></div>
      }
    </div>
    <figcaption><b class="tag {verdict.name}">{verdict.name}</b>{caption}</figcaption>
  </figure>
}
