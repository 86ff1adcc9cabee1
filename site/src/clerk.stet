// The clerk suggests groups. She reads only the notebook, so she knows no more than the player.
import random
import ./courts { Court }
import ./notebook { Notebook, fits, is_only_fit }
import ./smell { Explanation, Group }
import ./trial { Trial }

const fresh_starts = 6

// A group that splits the remaining explanations about evenly, so that either verdict is useful.
pub fn suggestion(notebook: Notebook) -> Group? {
  claim (result is none) == (notebook.remaining.size < 2)

  // Her advice never wastes a sniff: whatever the verdict, it rules something out.
  claim if result is some(group) { unevenness(notebook, group) < notebook.remaining.size }

  // She sends for nobody who is absent.
  claim if result is some(group) { notebook.court.calls_all(group) }

  [one, other, ..] = notebook.remaining else return none

  // Each verdict on a group that tells two explanations apart rules out one of them.
  spec apart = telling_apart(one, other)
  prove one != other and notebook.remaining.has(one) and notebook.remaining.has(other)
  prove notebook.forecast(apart).if_stinks > 0 and notebook.forecast(apart).if_passes > 0
  prove unevenness(notebook, apart) < notebook.remaining.size

  var best = improved(notebook, telling_apart(one, other))
  var rng = random.new(notebook.remaining.size)
  about_a_third = (notebook.court.headcount + 1) / 3
  for _ in 0..fresh_starts {
    invariant unevenness(notebook, best) < notebook.remaining.size

    start = Group.of(rng.sample(notebook.court.volunteers(), about_a_third))
    candidate = improved(notebook, start)
    if unevenness(notebook, candidate) < unevenness(notebook, best) { best = candidate }
  }

  best
}

// How many explanations the less helpful of the two verdicts would leave.
fn unevenness(notebook: Notebook, group: Group) -> Size {
  claim result == max(
    notebook.remaining.count(it => it.verdict_on(group) == :stinks),
    notebook.remaining.count(it => it.verdict_on(group) == :passes),
  )

  forecast = notebook.forecast(group)
  max(forecast.if_stinks, forecast.if_passes)
}

// Moves one person in or out at a time, for as long as that evens the split.
fn improved(notebook: Notebook, start: Group) -> Group {
  claim unevenness(notebook, result) <= unevenness(notebook, start)
  claim if notebook.court.calls_all(start) { notebook.court.calls_all(result) }

  var best = start, best_score = unevenness(notebook, start)
  loop {
    score_before = best_score
    for person in notebook.court.volunteers() {
      var candidate = best
      candidate.toggle(person)
      score = unevenness(notebook, candidate)
      if score < best_score { (best, best_score) = (candidate, score) }
    }

    if best_score == score_before { return best }
  }
}

// A group that stinks under one of two explanations and passes under the other.
fn telling_apart(one: Explanation, other: Explanation) -> Group {
  claim if one != other { one.verdict_on(result) != other.verdict_on(result) }

  if not other.names(one.first, :stinker) { return Group.of([one.first]) }
  if not other.names(one.second, :stinker) { return Group.of([one.second]) }
  Group.of([one.first, one.cologne])
}

// The notebook that the clerk would have ended with, had she taken the whole case herself.
pub fn work_alone(court: Court, truth: Explanation) -> Notebook {
  require court.can_hear(truth)

  // She plays by the rules, and stops only when she has proof or the nose is spent.
  claim result.court == court
  claim fits(truth, court, result.sniffs) and result.sniffs.size <= court.sniff_limit
  claim is_only_fit(truth, court, result.sniffs) or result.sniffs.size == court.sniff_limit

  var trial = Trial(court, truth)
  while suggestion(trial.notebook) is some(group) {
    if not trial.sniff(group) { break }
  }

  trial.notebook
}
