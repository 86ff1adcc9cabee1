import ./cast { name_of }

fn roll_call(court: Court) -> (Int, Text?) {
  (court.volunteers().size, court.volunteers().last().map(name_of))
}

expect roll_call(:small) == (8, some("Hana"))
expect roll_call(:county) == (12, some("Lola"))
expect roll_call(:high) == (20, some("Tariq"))
