// The notebook: the sniffs so far, and all that follows from them. It never sees the truth.
import ./courts { Court }
import ./percent { percent }
import ./smell { Explanation, Group, Person, Role, Verdict }

pub data Sniff { group: Group, verdict: Verdict }

pub fn Sniff.agrees_with(self, explanation: Explanation) -> Bool {
  explanation.verdict_on(@group) == @verdict
}

// What the notebook can say about one person.
pub type Standing = cleared | suspected | exposed(Role)

pub type Notebook {
  pub readonly court: Court,
  pub readonly sniffs: List<Sniff>,
  pub readonly remaining: List<Explanation>,
}
  // The explanations that remain are exactly those that fit every sniff, and none is counted twice.
  claim every explanation: Explanation {
    @remaining.has(explanation) == fits(explanation, @court, @sniffs)
  }
  claim @remaining.all_distinct(explanation => explanation)

// An explanation that names someone who is absent fits nothing.
pub spec fn fits(explanation: Explanation, court: Court, sniffs: [Sniff]) -> Bool {
  court.can_hear(explanation)
    and every sniff in sniffs { explanation.verdict_on(sniff.group) == sniff.verdict }
}

// This is what proof means.
pub spec fn is_only_fit(explanation: Explanation, court: Court, sniffs: [Sniff]) -> Bool {
  every other: Explanation { fits(other, court, sniffs) == (other == explanation) }
}

pub fn Notebook.new(court: Court) -> Notebook {
  claim result.court == court and result.sniffs.is_empty()

  Notebook { court, sniffs: [], remaining: all_explanations(court) }
}

fn all_explanations(court: Court) -> List<Explanation> {
  claim every explanation: Explanation { result.has(explanation) == court.can_hear(explanation) }
  claim result.all_distinct(explanation => explanation)

  var all = List<Explanation>()
  for first in 0..court.headcount {
    for second in first + 1..court.headcount {
      for cologne in 0..court.headcount {
        // The list has just the explanations that come before this one, so this one is new.
        invariant every e: Explanation {
          all.has(e)
            == (court.can_hear(e) and (e.first, e.second, e.cologne) < (first, second, cologne))
        }

        if cologne != first and cologne != second {
          all.push(Explanation { first, second, cologne })
        }
      }
    }
  }

  all
}

pub fn Notebook.record(edit self, sniff: Sniff) {
  claim @sniffs == old @sniffs + [sniff] and @court == old @court

  @remaining = @remaining.filter(explanation => sniff.agrees_with(explanation))
  @sniffs.push(sniff)
}

pub fn Notebook.proves(self, theory: Explanation) -> Bool {
  claim result == is_only_fit(theory, @court, @sniffs)

  @remaining == [theory]
}

pub fn Notebook.is_solved(self) -> Bool {
  claim result == (any explanation: Explanation { is_only_fit(explanation, @court, @sniffs) })

  prove if @remaining.size == 1 { is_only_fit(@remaining[0], @court, @sniffs) }
  @remaining.size == 1
}

// How many explanations would remain after each verdict on a group.
pub data Forecast { if_stinks: Size, if_passes: Size }

pub fn Notebook.forecast(self, group: Group) -> Forecast {
  claim result.if_stinks == @remaining.count(it => it.verdict_on(group) == :stinks)
  claim result.if_passes == @remaining.count(it => it.verdict_on(group) == :passes)

  if_stinks = @remaining.count(explanation => explanation.verdict_on(group) == :stinks)
  Forecast { if_stinks, if_passes: @remaining.size - if_stinks }
}

// How many of the remaining explanations give this person this role.
fn Notebook.count_naming(self, person: Person, role: Role) -> Size {
  @remaining.count(explanation => explanation.names(person, role))
}

// The percentage of the remaining explanations that give this person this role.
pub fn Notebook.odds(self, person: Person, role: Role) -> Int {
  claim (result == 0) == (every explanation: Explanation {
    if fits(explanation, @court, @sniffs) { not explanation.names(person, role) }
  })

  claim result == percent(@remaining.count(it => it.names(person, role)), @remaining.size)

  percent(@count_naming(person, role), @remaining.size)
}

pub fn Notebook.standing(self, person: Person) -> Standing {
  // A person is cleared exactly when no explanation that fits the sniffs implicates them.
  claim (result == :cleared) == (every explanation: Explanation {
    if fits(explanation, @court, @sniffs) {
      person != explanation.first and person != explanation.second and person != explanation.cologne
    }
  })

  // A person is exposed only if every explanation that fits gives them that role.
  claim if result is :exposed(role) {
    every explanation: Explanation {
      if fits(explanation, @court, @sniffs) { explanation.names(person, role) }
    }
  }

  // They're still suspected only if, for each role, some explanation that fits doesn't give it to
  // them.
  claim if result == :suspected {
    every role: Role {
      any explanation in @remaining { not explanation.names(person, role) }
    }
  }

  if Role.all.all(role => @count_naming(person, role) == 0) { return :cleared }
  for role in Role.all {
    if @count_naming(person, role) == @remaining.size { return :exposed(role) }
  }

  :suspected
}

pub fn Notebook.people_who_are(self, standing: Standing) -> List<Person> {
  claim every person: Person {
    result.has(person) == (@court.calls(person) and @standing(person) == standing)
  }

  @court.volunteers().filter(person => @standing(person) == standing)
}

// The positions of the sniffs that rule this explanation out.
pub fn Notebook.objections_to(self, explanation: Explanation) -> List<Int> {
  claim if @court.can_hear(explanation) { result.is_empty() == fits(explanation, @court, @sniffs) }
  claim result == range_list(0, @sniffs.size)
    .filter(at => explanation.verdict_on(@sniffs[at].group) != @sniffs[at].verdict)

  @positions_where(sniff => not sniff.agrees_with(explanation))
}

// The positions of the sniffs that passed with one of these stinkers in the booth.
pub fn Notebook.masked_by(self, truth: Explanation) -> List<Int> {
  claim result == range_list(0, @sniffs.size).filter(at => truth.masks(@sniffs[at].group))

  @positions_where(sniff => truth.masks(sniff.group))
}

fn Notebook.positions_where(self, is_wanted: fn(Sniff) -> Bool) -> List<Int> {
  var positions = List<Int>()
  for position, sniff in @sniffs {
    if is_wanted(sniff) { positions.push(position) }
  }

  positions
}

// Two lists that have the same explanations, each of them once, are the same size.
proof fn remaining_is_counted(notebook: Notebook, all: [Explanation]) {
  require all.all_distinct(it => it)
  require every it: Explanation { all.has(it) == notebook.court.can_hear(it) }
  claim notebook.remaining.size == all.count(it => fits(it, notebook.court, notebook.sniffs))

  fitting = all.filter(it => fits(it, notebook.court, notebook.sniffs))
  pigeonhole(fitting, it => it, notebook.remaining)
  pigeonhole(notebook.remaining, it => it, fitting)
}

// How many explanations remained at the start, and after each sniff.
pub fn Notebook.progress(self) -> List<Size> {
  spec all = all_explanations(@court)
  claim result.size == @sniffs.size + 1
  claim every done in 0..=@sniffs.size {
    result[done] == all.count(it => fits(it, @court, @sniffs[..done]))
  }

  claim result[@sniffs.size] == @remaining.size

  var replayed = Notebook(@court)
  var counts: List<Size> = [replayed.remaining.size]
  for at, sniff in @sniffs {
    invariant replayed.sniffs == @sniffs[..at] and counts.size == at + 1
    invariant every done in 0..=at {
      counts[done] == all.count(it => fits(it, @court, @sniffs[..done]))
    }

    replayed.record(sniff)
    proof remaining_is_counted(replayed, all)
    counts.push(replayed.remaining.size)
  }

  proof remaining_is_counted(self, all)
  counts
}
