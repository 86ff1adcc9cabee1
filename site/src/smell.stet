// The law of the booth: who can be sniffed, what can be wrong with them, and what the judge smells.
import json { Json }

pub const volunteer_count = 20

// A volunteer's place in the line.
pub type Person = Int where 0 <= it < volunteer_count

pub type Verdict = passes | stinks

// What there is to find out about someone. A stinker is a person whose deodorant has failed.
pub table Role | label: Str {
  stinker      | "Stinker"
  cologne      | "Cologne"
}

pub Role is Json

// Any set of volunteers.
pub type Group { is_in: [Bool; volunteer_count] }

pub fn Group.new() -> Group {
  claim every person: Person { not result.has(person) }

  Group { is_in: [false; volunteer_count] }
}

pub fn Group.of(people: [Person]) -> Group {
  claim every person: Person { result.has(person) == people.has(person) }

  var group = Group()
  for person in people { group.is_in[person] = true }
  group
}

pub fn Group.has(self, person: Person) -> Bool { @is_in[person] }

pub fn Group.is_empty(self) -> Bool {
  claim result == (every person: Person { not @has(person) })

  not @is_in.has(true)
}

pub fn Group.members(self) -> List<Person> {
  claim every person: Person { result.has(person) == @has(person) }

  everyone().filter(person => @has(person))
}

// A group is saved as a list of its members.
pub proof fn group_reads_back(group: Group) { claim Group.of(group.members()) == group }

pub fn Group.toggle(edit self, person: Person) {
  claim every other: Person { (@has(other) != (old self).has(other)) == (other == person) }

  @is_in[person] = not @is_in[person]
}

pub fn everyone() -> List<Person> {
  claim every person: Person { result.has(person) }

  var people = List<Person>()
  for person in 0..volunteer_count { people.push(person) }
  people
}

// One way that things could be. The stinkers are in order, so each way has just one spelling.
pub data Explanation { first: Person, second: Person, cologne: Person }
  where first < second and cologne != first and cologne != second

pub Explanation is Json

// Takes the stinkers in either order, and returns none if anyone is named twice.
pub fn Explanation.naming(one: Person, other: Person, cologne: Person) -> Explanation? {
  claim (result is none) == (one == other or cologne == one or cologne == other)
  claim if result is some(named) {
    named.names(one, :stinker) and named.names(other, :stinker) and named.names(cologne, :cologne)
  }

  if one == other or cologne == one or cologne == other { return none }
  Explanation { first: min(one, other), second: max(one, other), cologne }
}

pub fn Explanation.names(self, person: Person, role: Role) -> Bool {
  match role {
    :stinker => person == @first or person == @second
    :cologne => person == @cologne
  }
}

pub fn Explanation.role_of(self, person: Person) -> Role? {
  Role.all.first_where(role => @names(person, role))
}

// Whether this group has a stinker in it, and passes only because of the cologne.
pub fn Explanation.masks(self, group: Group) -> Bool {
  claim result
    == (@verdict_on(group) == :passes
      and (any person: Person { group.has(person) and @names(person, :stinker) }))

  group.has(@cologne) and (group.has(@first) or group.has(@second))
}

// What the judge would say of this group, if this explanation were the truth.
pub fn Explanation.verdict_on(self, group: Group) -> Verdict {
  // A group fails exactly when it includes a failed deodorant and lacks the cologne wearer.
  claim (result == :stinks)
    == ((any person: Person { group.has(person) and @names(person, :stinker) })
      and not (any person: Person { group.has(person) and @names(person, :cologne) }))

  has_stinker = group.has(@first) or group.has(@second)
  if has_stinker and not group.has(@cologne) { :stinks } else { :passes }
}
