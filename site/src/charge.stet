// An accusation that's still being put together.
import ./smell { Explanation, Person, Role }

pub table Seat | role: Role | label: Str {
  first        | :stinker   | "First stinker"
  second       | :stinker   | "Second stinker"
  wearer       | :cologne   | "Cologne wearer"
}

// The next person to be picked takes the open seat.
pub type Charge { seated: [Person?; 3], pub open_seat: Seat }

pub fn Charge.new() -> Charge { Charge { seated: [none; 3], open_seat: :first } }

pub fn Charge.of(explanation: Explanation) -> Charge {
  claim result.explanation() == some(explanation)

  Charge {
    seated: [some(explanation.first), some(explanation.second), some(explanation.cologne)],
    open_seat: :wearer,
  }
}

pub fn Charge.person_in(self, seat: Seat) -> Person? { @seated[Int(seat)] }

pub fn Charge.seat_of(self, person: Person) -> Seat? {
  Seat.all.first_where(seat => @person_in(seat) == some(person))
}

// Seats this person, or lets them go if they're seated already.
pub fn Charge.toggle(edit self, person: Person) {
  if @seat_of(person) is some(seat) {
    @seated[Int(seat)] = none
    @open_seat = seat
    return
  }

  @seated[Int(@open_seat)] = person
  @open_seat = Seat.all.first_where(seat => @person_in(seat) is none) else @open_seat
}

// This is none until all three seats are taken.
pub fn Charge.explanation(self) -> Explanation? {
  // The accusation names each person in the role of their seat.
  claim if result is some(named) {
    every seat: Seat {
      @person_in(seat) is some(person) and named.names(person, seat.role)
    }
  }

  Explanation.naming(try @person_in(:first), try @person_in(:second), try @person_in(:wearer))
}
