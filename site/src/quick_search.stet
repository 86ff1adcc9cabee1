// Two of a notebook's answers, found without the cost of making one, for when there are many cases
// to sum up at once. Each is proved to be what the notebook would say.
import ./courts { Court }
import ./notebook { Notebook, Sniff, fits, is_only_fit }
import ./smell { Explanation, Person, volunteer_count }

// Whether this explanation fits the sniffs, and no other does.
pub fn is_proved_by(explanation: Explanation, court: Court, sniffs: [Sniff]) -> Bool {
  claim result == is_only_fit(explanation, court, sniffs)

  for cologne in 0..court.headcount {
    // Nobody who stood in a stink wears the cologne, which spares most of the search.
    if sniffs.any(sniff => sniff.verdict == :stinks and sniff.group.has(cologne)) { continue }
    for first in 0..court.headcount {
      for second in first + 1..court.headcount {
        invariant every e: Explanation {
          if (e.cologne, e.first, e.second) < (cologne, first, second) {
            e == explanation or not fits(e, court, sniffs)
          }
        }

        if cologne == first or cologne == second { continue }
        rival = Explanation { first, second, cologne }
        if rival != explanation and sniffs.all(sniff => sniff.agrees_with(rival)) { return false }
      }
    }
  }

  court.can_hear(explanation) and sniffs.all(sniff => sniff.agrees_with(explanation))
}

// How many explanations a notebook would have left.
pub fn count_fitting(court: Court, sniffs: [Sniff]) -> Size {
  require sniffs.size <= court.sniff_limit
  claim every notebook: Notebook {
    if notebook.court == court and notebook.sniffs == sniffs { result == notebook.remaining.size }
  }

  columns = Columns.of(sniffs)
  var count: Size = 0
  spec var found = List<Explanation>()
  for first in 0..court.headcount {
    for second in first + 1..court.headcount {
      for cologne in 0..court.headcount {
        invariant count == found.size and found.all_distinct(it => it)
        invariant every e: Explanation {
          found.has(e)
            == (fits(e, court, sniffs)
              and (e.first, e.second, e.cologne) < (first, second, cologne))
        }

        if cologne == first or cologne == second { continue }
        explanation = Explanation { first, second, cologne }
        if columns.agree_with(explanation) {
          count += 1
          spec found = found + [explanation]
        }
      }
    }
  }

  prove every notebook: Notebook {
    if notebook.court == court and notebook.sniffs == sniffs {
      found.size == notebook.remaining.size
    }
  } by {
    if notebook.court == court and notebook.sniffs == sniffs {
      pigeonhole(found, it => it, notebook.remaining)
      pigeonhole(notebook.remaining, it => it, found)
    }
  }

  count
}

// The grid's columns, with a bit for each sniff, so that an explanation is tried on all at once.
type Columns { stood_in: [u16; volunteer_count], stank: u16 }

fn Columns.of(sniffs: [Sniff]) -> Columns {
  require sniffs.size < 16
  claim every e: Explanation { result.agree_with(e) == sniffs.all(it => it.agrees_with(e)) }

  var columns = Columns { stood_in: [0; volunteer_count], stank: 0 }
  for at, sniff in sniffs {
    invariant (columns.stank >> at) == 0 and every p: Person { (columns.stood_in[p] >> at) == 0 }

    // The columns stand for the sniffs so far.
    invariant every e: Explanation {
      columns.agree_with(e) == sniffs[..at].all(it => it.agrees_with(e))
    }

    columns.record(sniff, u16(1) << at)
  }

  columns
}

fn Columns.record(edit self, sniff: Sniff, bit: u16) {
  proved require bit != 0 and (@stank & bit) == 0
  proved require every person: Person { (@stood_in[person] & bit) == 0 }
  claim every e: Explanation {
    @agree_with(e) == ((old self).agree_with(e) and sniff.agrees_with(e))
  }

  spec was = self
  @stank = with_bit(@stank, bit, sniff.verdict == :stinks)
  for person in 0..volunteer_count {
    @stood_in[person] = with_bit(@stood_in[person], bit, sniff.group.has(person))
  }

  prove every e: Explanation {
    @agree_with(e) == (was.agree_with(e) and sniff.agrees_with(e))
  } by {
    bits_are_independent(
      was.stood_in[e.first],
      was.stood_in[e.second],
      was.stood_in[e.cologne],
      was.stank,
      bit,
    )
  }
}

fn with_bit(column: u16, bit: u16, is_set: Bool) -> u16 {
  if is_set { column | bit } else { column }
}

// A new bit can be checked apart from the old ones.
proof fn bits_are_independent(first: u16, second: u16, cologne: u16, stank: u16, bit: u16) {
  require bit != 0,
    (first & bit) == 0,
    (second & bit) == 0,
    (cologne & bit) == 0,
    (stank & bit) == 0
  claim every has_first: Bool, has_second: Bool, has_cologne: Bool, stinks: Bool {
    (((with_bit(first, bit, has_first) | with_bit(second, bit, has_second))
          & ~with_bit(cologne, bit, has_cologne))
        == with_bit(stank, bit, stinks))
      == (((first | second) & ~cologne) == stank
        and ((has_first or has_second) and not has_cologne) == stinks)
  }
}

fn Columns.agree_with(self, explanation: Explanation) -> Bool {
  with_stinker = @stood_in[explanation.first] | @stood_in[explanation.second]
  (with_stinker & ~@stood_in[explanation.cologne]) == @stank
}
