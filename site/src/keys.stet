// Playing from the keyboard.
import widgets/shortcuts { Command, Keys, Listener }
import ./cast { initial_of, name_of }
import ./court
import ./docket
import ./smell { Group, Person }

type Move = pick(Person) | empty_booth

var listener = Listener()

fn commands() -> List<Command<Move>> {
  docket.court.volunteers().map(command_to_pick)
    + [Command { id: Move.empty_booth, label: "Empty the booth", keys: "backspace" }]
}

pub fn key_of(person: Person) -> Keys {
  Keys.of(initial_of(person).lower_ascii()) else panic("an initial is a letter")
}

fn command_to_pick(person: Person) -> Command<Move> {
  Command { id: :pick(person), label: "Pick {name_of(person)}", keys: key_of(person) }
}

pub fn press(event: KeyEvent) {
  if event.repeat or court.is_locked { return }
  match @listener.press(event, commands()) {
    some(:pick(person)) => {
      court.pick(person)

      // Enter then presses Sniff or Accuse, and no other button has to give that key up.
      Window.focus("main-action")
    }
    some(:empty_booth) => if court.can_sniff { court.fill_booth(Group()) }
    none => {}
  }
}
