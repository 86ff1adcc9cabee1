// What the stage shows, which follows from the state of the game.
import ./acting
import ./booth { Occupant }
import ./charge { Charge, Seat }
import ./docket
import ./game
import ./smell { Group }

pub live act = if game.report is some(report) {
  acting.announcing(report.outcome)
} else if game.is_sniffing {
  acting.inhaling
} else if game.reaction is some(latest) {
  reaction = acting.reacting_to(latest.verdict, game.sniffs)
  if game.is_solved {
    acting.settling(reaction)
  } else if game.is_nose_spent {
    acting.giving_out(docket.court, reaction)
  } else {
    reaction
  }
} else if game.mode == :accusing {
  acting.awaiting_names(game.is_nose_spent)
} else {
  acting.between_sniffs(docket.court, game.sniffs)
}

// A group stays in the booth to hear its verdict.
pub live occupants = if game.report is some(report) {
  with_placards(Charge.of(report.truth))
} else if game.reaction is some(latest) {
  without_placards(latest.group)
} else if game.mode == :accusing {
  with_placards(game.charge)
} else {
  without_placards(game.booth)
}

// The words over the booth.
pub live sign: Text = if game.report is not none {
  "The truth"
} else if game.reaction is some(latest) {
  latest.verdict.name
} else if game.mode == :accusing {
  "The accused"
} else if @occupants.is_empty() {
  "Vacant"
} else {
  "{@occupants.size} inside"
}

fn without_placards(group: Group) -> List<Occupant> {
  group.members().map(person => Occupant { person, placard: none })
}

fn with_placards(charge: Charge) -> List<Occupant> {
  Seat.all.filter_map(seat => Occupant { person: try charge.person_in(seat), placard: seat.role })
}
