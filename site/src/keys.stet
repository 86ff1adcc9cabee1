// Playing from the keyboard.
import widgets/shortcuts { Command, Keys, Listener }
import ./case_file { Mark }
import ./cast { initial_of, name_of }
import ./docket
import ./game
import ./pencil { denial }
import ./smell { Group, Person, Role }

// What a key asks for.
type Shortcut = pick(Person) | mark(Mark) | empty_booth

var listener = Listener()

fn commands() -> List<Command<Shortcut>> {
  people = docket.court.volunteers()
  markable = if docket.court.is_aided { [] } else { people }
  people.map(command_to_pick)
    + markable.flat_map(person => Role.all.map(role => command_to_mark(person, role)))
    + [Command { id: Shortcut.empty_booth, label: "Empty the booth", keys: "backspace" }]
}

pub fn key_of(person: Person) -> Keys {
  Keys.of(initial_of(person).lower_ascii()) else panic("an initial is a letter")
}

fn command_to_pick(person: Person) -> Command<Shortcut> {
  Command { id: :pick(person), label: "Pick {name_of(person)}", keys: key_of(person) }
}

// A mark's keys are 1 or 2, and then the initial.
fn command_to_mark(person: Person, role: Role) -> Command<Shortcut> {
  keys = Keys.of("{Int(role) + 1} {key_of(person)}") else panic("that's two keys")
  Command { id: :mark(Mark { person, role }), label: "Mark {name_of(person)} {denial(role)}", keys }
}

pub fn press(event: KeyEvent) {
  if event.repeat or game.is_locked { return }
  match @listener.press(event, commands()) {
    some(:pick(person)) => {
      game.pick(person)

      // Enter then presses Sniff or Accuse, and no other button has to give that key up.
      Window.focus("main-action")
    }
    some(:mark(mark)) => game.toggle_mark(mark)
    some(:empty_booth) => if game.can_sniff { game.fill_booth(Group()) }
    none => {}
  }
}
