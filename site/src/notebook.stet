// The notebook: the sniffs so far, and all that follows from them. It never sees the truth.
import ./courts { Court }
import ./percent { percent }
import ./smell { Explanation, Group, Person, Role, Verdict, volunteer_count }

pub data Sniff { group: Group, verdict: Verdict }

pub fn Sniff.agrees_with(self, explanation: Explanation) -> Bool {
  explanation.verdict_on(@group) == @verdict
}

// What the notebook can say about one person.
pub type Standing = cleared | suspected | exposed(Role)

pub type Notebook {
  pub readonly court: Court,
  pub readonly sniffs: List<Sniff>,
  pub readonly remaining: List<Explanation>,
}
  // The explanations that remain are exactly those that fit every sniff, and none is counted twice.
  claim every explanation: Explanation {
    @remaining.has(explanation) == fits(explanation, @court, @sniffs)
  }
  claim @remaining.all_distinct(explanation => explanation)

// An explanation that names someone who is absent fits nothing.
pub spec fn fits(explanation: Explanation, court: Court, sniffs: [Sniff]) -> Bool {
  court.can_hear(explanation)
    and every sniff in sniffs { explanation.verdict_on(sniff.group) == sniff.verdict }
}

// This is what proof means.
pub spec fn is_only_fit(explanation: Explanation, court: Court, sniffs: [Sniff]) -> Bool {
  every other: Explanation { fits(other, court, sniffs) == (other == explanation) }
}

// Decides the same without the cost of a notebook, for when there are many cases to judge at once.
pub fn is_proved_by(explanation: Explanation, court: Court, sniffs: [Sniff]) -> Bool {
  claim result == is_only_fit(explanation, court, sniffs)

  for cologne in 0..court.headcount {
    // Nobody who stood in a stink wears the cologne, which spares most of the search.
    if sniffs.any(sniff => sniff.verdict == :stinks and sniff.group.has(cologne)) { continue }
    for first in 0..court.headcount {
      for second in first + 1..court.headcount {
        invariant every e: Explanation {
          if (e.cologne, e.first, e.second) < (cologne, first, second) {
            e == explanation or not fits(e, court, sniffs)
          }
        }

        if cologne == first or cologne == second { continue }
        rival = Explanation { first, second, cologne }
        if rival != explanation and sniffs.all(sniff => sniff.agrees_with(rival)) { return false }
      }
    }
  }

  court.can_hear(explanation) and sniffs.all(sniff => sniff.agrees_with(explanation))
}

// The grid's columns, with a bit for each sniff, so that an explanation is tried on all at once.
type Columns { stood_in: [u16; volunteer_count], stank: u16 }

fn Columns.of(sniffs: [Sniff]) -> Columns {
  require sniffs.size < 16
  claim every e: Explanation { result.agree_with(e) == sniffs.all(it => it.agrees_with(e)) }

  var columns = Columns { stood_in: [0; volunteer_count], stank: 0 }
  for at, sniff in sniffs {
    invariant (columns.stank >> at) == 0 and every p: Person { (columns.stood_in[p] >> at) == 0 }

    // The columns stand for the sniffs so far.
    invariant every e: Explanation {
      columns.agree_with(e) == sniffs[..at].all(it => it.agrees_with(e))
    }

    columns.record(sniff, u16(1) << at)
  }

  columns
}

fn Columns.record(edit self, sniff: Sniff, bit: u16) {
  proved require bit != 0 and (@stank & bit) == 0
  proved require every person: Person { (@stood_in[person] & bit) == 0 }
  claim every e: Explanation {
    @agree_with(e) == ((old self).agree_with(e) and sniff.agrees_with(e))
  }

  spec was = self
  @stank = with_bit(@stank, bit, sniff.verdict == :stinks)
  for person in 0..volunteer_count {
    @stood_in[person] = with_bit(@stood_in[person], bit, sniff.group.has(person))
  }

  prove every e: Explanation {
    @agree_with(e) == (was.agree_with(e) and sniff.agrees_with(e))
  } by {
    bits_are_independent(
      was.stood_in[e.first],
      was.stood_in[e.second],
      was.stood_in[e.cologne],
      was.stank,
      bit,
    )
  }
}

fn with_bit(column: u16, bit: u16, is_set: Bool) -> u16 {
  if is_set { column | bit } else { column }
}

// A new bit can be checked apart from the old ones.
proof fn bits_are_independent(first: u16, second: u16, cologne: u16, stank: u16, bit: u16) {
  require bit != 0,
    (first & bit) == 0,
    (second & bit) == 0,
    (cologne & bit) == 0,
    (stank & bit) == 0
  claim every has_first: Bool, has_second: Bool, has_cologne: Bool, stinks: Bool {
    (((with_bit(first, bit, has_first) | with_bit(second, bit, has_second))
          & ~with_bit(cologne, bit, has_cologne))
        == with_bit(stank, bit, stinks))
      == (((first | second) & ~cologne) == stank
        and ((has_first or has_second) and not has_cologne) == stinks)
  }
}

fn Columns.agree_with(self, explanation: Explanation) -> Bool {
  with_stinker = @stood_in[explanation.first] | @stood_in[explanation.second]
  (with_stinker & ~@stood_in[explanation.cologne]) == @stank
}

// How many explanations a notebook would have left, for when there are many cases to count at once.
pub fn count_fitting(court: Court, sniffs: [Sniff]) -> Size {
  require sniffs.size <= court.sniff_limit
  claim every notebook: Notebook {
    if notebook.court == court and notebook.sniffs == sniffs { result == notebook.remaining.size }
  }

  columns = Columns.of(sniffs)
  var count: Size = 0
  spec var found = List<Explanation>()
  for first in 0..court.headcount {
    for second in first + 1..court.headcount {
      for cologne in 0..court.headcount {
        invariant count == found.size and found.all_distinct(it => it)
        invariant every e: Explanation {
          found.has(e)
            == (fits(e, court, sniffs)
              and (e.first, e.second, e.cologne) < (first, second, cologne))
        }

        if cologne == first or cologne == second { continue }
        explanation = Explanation { first, second, cologne }
        if columns.agree_with(explanation) {
          count += 1
          spec found = found + [explanation]
        }
      }
    }
  }

  prove every notebook: Notebook {
    if notebook.court == court and notebook.sniffs == sniffs {
      found.size == notebook.remaining.size
    }
  } by {
    if notebook.court == court and notebook.sniffs == sniffs {
      pigeonhole(found, it => it, notebook.remaining)
      pigeonhole(notebook.remaining, it => it, found)
    }
  }

  count
}

pub fn Notebook.new(court: Court) -> Notebook {
  claim result.court == court and result.sniffs.is_empty()

  Notebook { court, sniffs: [], remaining: all_explanations(court) }
}

fn all_explanations(court: Court) -> List<Explanation> {
  claim every explanation: Explanation { result.has(explanation) == court.can_hear(explanation) }
  claim result.all_distinct(explanation => explanation)

  var all = List<Explanation>()
  for first in 0..court.headcount {
    for second in first + 1..court.headcount {
      for cologne in 0..court.headcount {
        // The list has just the explanations that come before this one, so this one is new.
        invariant every e: Explanation {
          all.has(e)
            == (court.can_hear(e) and (e.first, e.second, e.cologne) < (first, second, cologne))
        }

        if cologne != first and cologne != second {
          all.push(Explanation { first, second, cologne })
        }
      }
    }
  }

  all
}

pub fn Notebook.record(edit self, sniff: Sniff) {
  claim @sniffs == old @sniffs + [sniff] and @court == old @court

  @remaining = @remaining.filter(explanation => sniff.agrees_with(explanation))
  @sniffs.push(sniff)
}

pub fn Notebook.proves(self, theory: Explanation) -> Bool {
  claim result == is_only_fit(theory, @court, @sniffs)

  @remaining == [theory]
}

pub fn Notebook.is_solved(self) -> Bool {
  claim result == (any explanation: Explanation { is_only_fit(explanation, @court, @sniffs) })

  prove if @remaining.size == 1 { is_only_fit(@remaining[0], @court, @sniffs) }
  @remaining.size == 1
}

// How many explanations would remain after each verdict on a group.
pub data Forecast { if_stinks: Size, if_passes: Size }

pub fn Notebook.forecast(self, group: Group) -> Forecast {
  claim result.if_stinks == @remaining.count(it => it.verdict_on(group) == :stinks)
  claim result.if_passes == @remaining.count(it => it.verdict_on(group) == :passes)

  if_stinks = @remaining.count(explanation => explanation.verdict_on(group) == :stinks)
  Forecast { if_stinks, if_passes: @remaining.size - if_stinks }
}

// How many of the remaining explanations give this person this role.
fn Notebook.count_naming(self, person: Person, role: Role) -> Size {
  @remaining.count(explanation => explanation.names(person, role))
}

// The percentage of the remaining explanations that give this person this role.
pub fn Notebook.odds(self, person: Person, role: Role) -> Int {
  claim (result == 0) == (every explanation: Explanation {
    if fits(explanation, @court, @sniffs) { not explanation.names(person, role) }
  })

  claim result == percent(@remaining.count(it => it.names(person, role)), @remaining.size)

  percent(@count_naming(person, role), @remaining.size)
}

pub fn Notebook.standing(self, person: Person) -> Standing {
  // A person is cleared exactly when no explanation that fits the sniffs implicates them.
  claim (result == :cleared) == (every explanation: Explanation {
    if fits(explanation, @court, @sniffs) {
      person != explanation.first and person != explanation.second and person != explanation.cologne
    }
  })

  // A person is exposed only if every explanation that fits gives them that role.
  claim if result is :exposed(role) {
    every explanation: Explanation {
      if fits(explanation, @court, @sniffs) { explanation.names(person, role) }
    }
  }

  // They're still suspected only if, for each role, some explanation that fits doesn't give it to
  // them.
  claim if result == :suspected {
    every role: Role {
      any explanation in @remaining { not explanation.names(person, role) }
    }
  }

  if Role.all.all(role => @count_naming(person, role) == 0) { return :cleared }
  for role in Role.all {
    if @count_naming(person, role) == @remaining.size { return :exposed(role) }
  }

  :suspected
}

pub fn Notebook.people_who_are(self, standing: Standing) -> List<Person> {
  claim every person: Person {
    result.has(person) == (@court.calls(person) and @standing(person) == standing)
  }

  @court.volunteers().filter(person => @standing(person) == standing)
}

// The positions of the sniffs that rule this explanation out.
pub fn Notebook.objections_to(self, explanation: Explanation) -> List<Int> {
  claim if @court.can_hear(explanation) { result.is_empty() == fits(explanation, @court, @sniffs) }
  claim result == range_list(0, @sniffs.size)
    .filter(at => explanation.verdict_on(@sniffs[at].group) != @sniffs[at].verdict)

  @positions_where(sniff => not sniff.agrees_with(explanation))
}

// The positions of the sniffs that passed with one of these stinkers in the booth.
pub fn Notebook.masked_by(self, truth: Explanation) -> List<Int> {
  claim result == range_list(0, @sniffs.size).filter(at => truth.masks(@sniffs[at].group))

  @positions_where(sniff => truth.masks(sniff.group))
}

fn Notebook.positions_where(self, is_wanted: fn(Sniff) -> Bool) -> List<Int> {
  var positions = List<Int>()
  for position, sniff in @sniffs {
    if is_wanted(sniff) { positions.push(position) }
  }

  positions
}

// Two lists that have the same explanations, each of them once, are the same size.
proof fn remaining_is_counted(notebook: Notebook, all: [Explanation]) {
  require all.all_distinct(it => it)
  require every it: Explanation { all.has(it) == notebook.court.can_hear(it) }
  claim notebook.remaining.size == all.count(it => fits(it, notebook.court, notebook.sniffs))

  fitting = all.filter(it => fits(it, notebook.court, notebook.sniffs))
  pigeonhole(fitting, it => it, notebook.remaining)
  pigeonhole(notebook.remaining, it => it, fitting)
}

// How many explanations remained at the start, and after each sniff.
pub fn Notebook.progress(self) -> List<Size> {
  spec all = all_explanations(@court)
  claim result.size == @sniffs.size + 1
  claim every done in 0..=@sniffs.size {
    result[done] == all.count(it => fits(it, @court, @sniffs[..done]))
  }

  claim result[@sniffs.size] == @remaining.size

  var replayed = Notebook(@court)
  var counts: List<Size> = [replayed.remaining.size]
  for at, sniff in @sniffs {
    invariant replayed.sniffs == @sniffs[..at] and counts.size == at + 1
    invariant every done in 0..=at {
      counts[done] == all.count(it => fits(it, @court, @sniffs[..done]))
    }

    replayed.record(sniff)
    proof remaining_is_counted(replayed, all)
    counts.push(replayed.remaining.size)
  }

  proof remaining_is_counted(self, all)
  counts
}
