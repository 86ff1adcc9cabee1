// The sentences that tell the player what the evidence shows.
import ./cast { name_of }
import ./clerk
import ./courts { Court }
import ./notebook { Notebook, fits, is_only_fit }
import ./phrases { in_words }
import ./smell { Explanation }
import ./trial { Report }

pub fn describe(explanation: Explanation) -> Text {
  stinkers = "{name_of(explanation.first)} and {name_of(explanation.second)}"
  "{stinkers} stink, and {name_of(explanation.cologne)} wears the cologne"
}

// How an accusation stands against the notebook, without any knowledge of the truth.
pub fn assessment(notebook: Notebook, theory: Explanation) -> Text {
  require notebook.court.can_hear(theory)

  // Proof is promised exactly when there is proof, and a guess is given its true odds.
  claim (result == "No other explanation fits. You have proof.")
    == is_only_fit(theory, notebook.court, notebook.sniffs)
  claim if fits(theory, notebook.court, notebook.sniffs)
      and not is_only_fit(theory, notebook.court, notebook.sniffs) {
    result
      == "That fits the notebook, but it's a 1 in {notebook.remaining.size.with_commas()} guess."
  }

  claim if not fits(theory, notebook.court, notebook.sniffs) {
    result == "That can't be right: it doesn't fit {sniffs_at(notebook.objections_to(theory))}."
  }

  objections = notebook.objections_to(theory)
  if not objections.is_empty() {
    return "That can't be right: it doesn't fit {sniffs_at(objections)}."
  }

  count = notebook.remaining.size
  if count == 1 { return "No other explanation fits. You have proof." }
  "That fits the notebook, but it's a 1 in {count.with_commas()} guess."
}

// Why the report has the outcome that it has, starting with the truth.
pub fn reasoning(notebook: Notebook, report: Report) -> List<Text> {
  count = notebook.remaining.size.with_commas()
  objections = notebook.objections_to(report.accusation)
  why = match report.outcome {
    :proved => "You proved it in {notebook.sniffs.size} sniffs. No other explanation fits them."
    :lucky => "You were right, but by luck: {count} explanations still fit your notebook."
    :wrong if objections.is_empty() =>
      "Your accusation fit the notebook, but it was a 1 in {count} guess."
    :wrong => "Your accusation had already been ruled out by {sniffs_at(objections)}."
  }

  var sentences: List<Text> = ["{describe(report.truth)}.", why]
  if report.outcome == :lucky and report.rival is some(rival) {
    sentences.push("For all you knew, {describe(rival)}.")
  }

  sentences
}

// Points out the groups that the cologne got past the judge, if there were any.
pub fn masking(notebook: Notebook, truth: Explanation) -> Text? {
  claim (result is none) == (every sniff in notebook.sniffs { not truth.masks(sniff.group) })
  claim if result is some(sentence) {
    sentence
      == "{name_of(truth.cologne)}'s cologne hid a stinker in {sniffs_at(notebook.masked_by(truth))}."
  }

  masked = notebook.masked_by(truth)
  if masked.is_empty() { return none }
  "{name_of(truth.cologne)}'s cologne hid a stinker in {sniffs_at(masked)}."
}

fn sniffs_at(positions: [Int]) -> Text {
  numbers = in_words(positions.map(position => "{position + 1}"))
  if positions.size == 1 { "sniff {numbers}" } else { "sniffs {numbers}" }
}

// A score to measure the player's own against.
pub fn par(court: Court, truth: Explanation) -> Text {
  require court.can_hear(truth)
  spec worked = clerk.work_alone(court, truth)
  claim result
    == if is_only_fit(truth, court, worked.sniffs) {
      "The clerk, working alone, would have proved it in {worked.sniffs.size} sniffs."
    } else {
      "This was a hard one: even the clerk would have had to guess among {worked.remaining.size}."
    }

  clerks_notebook = clerk.work_alone(court, truth)
  count = clerks_notebook.remaining.size
  if count > 1 {
    return "This was a hard one: even the clerk would have had to guess among {count}."
  }

  "The clerk, working alone, would have proved it in {clerks_notebook.sniffs.size} sniffs."
}
