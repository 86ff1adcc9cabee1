import ./quick_search { count_fitting }
import ./smell { everyone }

fn notebook_of(sniffs: [(List<Person>, Verdict)], court: Court = :high) -> Notebook {
  var notebook = Notebook(court)
  for (people, verdict) in sniffs { notebook.record(Sniff { group: Group.of(people), verdict }) }
  notebook
}

test "a blank notebook has 20 wearers times 171 pairs, and suspects everyone" {
  notebook = Notebook(:high)
  expect notebook.remaining.size == 3420
  expect everyone().all(person => notebook.standing(person) == :suspected)
  expect notebook.count_naming(19, :stinker) == 342
  expect notebook.count_naming(19, :cologne) == 171
}

test "someone who is absent is never listed as cleared" {
  notebook = notebook_of([([2], :stinks), ([4], :stinks), ([2, 5], :passes)], court: :small)
  expect notebook.progress() == [168, 42, 6, 1]
  expect notebook.people_who_are(:cleared) == [0, 1, 3, 6, 7]
}

test "passing in company clears nobody, since the cologne may have been there" {
  notebook = notebook_of([([0, 1], :passes)])
  expect notebook.standing(0) == :suspected

  // If 0 stinks then 1 wears the cologne, and any of the other 18 is the second stinker.
  expect notebook.count_naming(0, :stinker) == 18
}

test "passing alone rules out a failed deodorant, but not the cologne" {
  notebook = notebook_of([([0], :passes)])
  expect notebook.count_naming(0, :stinker) == 0
  expect notebook.standing(0) == :suspected
}

test "someone who passes alone and then stands in a stink is cleared" {
  notebook = notebook_of([([0], :passes), ([0, 1, 2], :stinks)])
  expect notebook.people_who_are(:cleared) == [0]
}

test "a stinker is exposed by stinking alone, and the wearer by masking them" {
  notebook = notebook_of([([4], :stinks), ([4, 9], :passes)])
  expect notebook.standing(4) == :exposed(:stinker)
  expect notebook.standing(9) == :exposed(:cologne)
  expect notebook.progress() == [3420, 342, 18]
}

test "the objections are the sniffs that would have gone the other way" {
  notebook = notebook_of([([4], :stinks), ([5], :passes), ([4, 9], :passes)])
  expect notebook.objections_to(Explanation { first: 4, second: 6, cologne: 9 }) == []
  expect notebook.objections_to(Explanation { first: 4, second: 5, cologne: 8 }) == [1, 2]
}

// This counts ordered triples and reads the rule its own way, so it shares no code with the
// notebook.
fn slow_count(
  headcount: Int,
  sniffs: [(List<Person>, Verdict)],
  is_wanted: fn(Person, Person, Person) -> Bool,
) -> Int {
  var triples = 0
  for one in 0..headcount {
    for other in 0..headcount {
      for wearer in 0..headcount {
        if one == other or wearer == one or wearer == other { continue }
        is_fit = sniffs.all(((people, verdict)) => {
          (verdict == :passes)
            == (people.has(wearer) or people.all(it => it != one and it != other))
        })

        if is_fit and is_wanted(one, other, wearer) { triples += 1 }
      }
    }
  }

  triples / 2
}

test "the counts match a slow model" (
  groups: [List<Person>; 3],
  truth: Explanation,
  person: Person,
) {
  set_time_limit(120s)
  sniffs = groups.map(people => (people, truth.verdict_on(Group.of(people))))
  (court, headcount) = each((Court.small, 8), (Court.county, 12), (Court.high, 20))
  notebook = notebook_of(sniffs, court: court)
  for done, count in notebook.progress() {
    expect count == slow_count(headcount, sniffs[..done], (_, _, _) => true)
    expect count_fitting(court, notebook.sniffs[..done]) == count
  }

  expect notebook.count_naming(person, :stinker)
    == slow_count(headcount, sniffs, (one, other, _) => one == person or other == person)
  expect notebook.count_naming(person, :cologne)
    == slow_count(headcount, sniffs, (_, _, wearer) => wearer == person)
}
