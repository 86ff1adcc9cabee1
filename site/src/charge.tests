fn charge_after(picks: [Person]) -> Charge {
  var charge = Charge()
  for person in picks { charge.toggle(person) }
  charge
}

expect charge_after([9, 4]).explanation() is none
expect charge_after([9, 4, 1]).explanation() == Explanation { first: 4, second: 9, cologne: 1 }

test "someone who is let go leaves their seat open for the next pick" {
  expect charge_after([9, 4, 1, 9, 7]).explanation()
    == Explanation { first: 4, second: 7, cologne: 1 }
}

test "three seated people always make an accusation, in whatever order the seats were opened" (
  steps: List<(Person, Seat?)>,
) {
  var charge = Charge()
  for (person, seat) in steps {
    charge.open_seat = seat else charge.open_seat
    charge.toggle(person)
    expect Seat.all.all(it => charge.person_in(it) is not none)
      == (charge.explanation() is not none)
  }
}
