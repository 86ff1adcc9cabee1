// The courts, which differ in how many volunteers they call and how many sniffs they allow.
import json { Json }
import ./smell { Explanation, Group, Person, everyone }

// An aided court has a clerk, and a notebook that does the deducing.
// Each court draws its culprits from its own stream of random numbers, which must never change.
pub table Court | title: Str     | headcount: Size | sniff_limit: Size | is_aided: Bool | stream: Int {
  small         | "Small Claims" | 8               | 10                | true           | 1
  county        | "County Court" | 12              | 11                | true           | 2
  high          | "High Court"   | 20              | 12                | true           | 0
  night         | "Night Court"  | 12              | 11                | false          | 3
}

pub Court is Json

// A court's volunteers are the first in the line, and the rest are absent.
pub fn Court.calls(self, person: Person) -> Bool { person < @headcount }

// The other claims go by the table, so this holds the table to the numbers that players are told.
pub proof fn courts_are_as_promised(court: Court, person: Person) {
  claim match court {
    :small => court.calls(person) == (person < 8) and court.sniff_limit == 10
    :county | :night => court.calls(person) == (person < 12) and court.sniff_limit == 11
    :high => court.calls(person) and court.sniff_limit == 12
  }
}

pub fn Court.volunteers(self) -> List<Person> {
  claim every person: Person { result.has(person) == @calls(person) }

  everyone().filter(person => @calls(person))
}

pub fn Court.calls_all(self, group: Group) -> Bool {
  claim result == (every person: Person {
    if group.has(person) { @calls(person) }
  })

  group.members().all(person => @calls(person))
}

pub fn Court.can_hear(self, explanation: Explanation) -> Bool {
  claim result
    == (@calls(explanation.first) and @calls(explanation.second) and @calls(explanation.cologne))

  @calls(explanation.second) and @calls(explanation.cologne)
}
