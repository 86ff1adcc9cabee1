// What the stage shows, which follows from the state of the court.
import ./acting
import ./booth { Occupant }
import ./charge { Charge, Seat }
import ./court
import ./docket
import ./smell { Group }

pub live act = if court.report is some(report) {
  acting.announcing(report.outcome)
} else if court.is_sniffing {
  acting.inhaling
} else if court.reaction is some(latest) {
  reaction = acting.reacting_to(latest.verdict, court.sniffs)
  if court.is_solved {
    acting.settling(reaction)
  } else if court.is_nose_spent {
    acting.giving_out(docket.court, reaction)
  } else {
    reaction
  }
} else if court.mode == :accusing {
  acting.awaiting_names(court.is_nose_spent)
} else {
  acting.between_sniffs(docket.court, court.sniffs)
}

// A group stays in the booth to hear its verdict.
pub live occupants = if court.report is some(report) {
  with_placards(Charge.of(report.truth))
} else if court.reaction is some(latest) {
  without_placards(latest.group)
} else if court.mode == :accusing {
  with_placards(court.charge)
} else {
  without_placards(court.booth)
}

// The words over the booth.
pub live sign: Text = if court.report is not none {
  "The truth"
} else if court.reaction is some(latest) {
  latest.verdict.name
} else if court.mode == :accusing {
  "The accused"
} else if @occupants.is_empty() {
  "Vacant"
} else {
  "{@occupants.size} inside"
}

fn without_placards(group: Group) -> List<Occupant> {
  group.members().map(person => Occupant { person, placard: none })
}

fn with_placards(charge: Charge) -> List<Occupant> {
  Seat.all.filter_map(seat => Occupant { person: try charge.person_in(seat), placard: seat.role })
}
