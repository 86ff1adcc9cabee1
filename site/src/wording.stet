// The sentences that tell the player what the evidence shows.
import ./cast { in_words, name_of }
import ./notebook { Notebook }
import ./smell { Explanation }

pub fn describe(explanation: Explanation) -> Text {
  stinkers = "{name_of(explanation.first)} and {name_of(explanation.second)}"
  "{stinkers} stink, and {name_of(explanation.cologne)} wears the cologne"
}

// How an accusation stands against the notebook, without any knowledge of the truth.
pub fn assessment(notebook: Notebook, theory: Explanation) -> Text {
  objections = notebook.objections_to(theory)
  if not objections.is_empty() {
    return "That can't be right: it doesn't fit {sniffs_at(objections)}."
  }

  count = notebook.remaining.size
  if count == 1 { return "No other explanation fits. You have proof." }
  "That fits the notebook, but it's a 1 in {count.with_commas()} guess."
}

fn sniffs_at(positions: [Int]) -> Text {
  numbers = in_words(positions.map(position => "{position + 1}"))
  if positions.size == 1 { "sniff {numbers}" } else { "sniffs {numbers}" }
}
