// The short phrases that more than one part of the page uses.
import ./summary { Summary }
import ./trial { Case }

// As in "High Court, case 2".
pub fn case_name(case: Case) -> Text { "{case.court.title}, case {case.number}" }

// The words that follow a count of explanations. The count is apart, so that it can be styled.
pub fn explanations_left(count: Size) -> Text {
  if count == 1 { "explanation left" } else { "explanations left" }
}

// As in "3 sniffs, 1 hint".
pub fn effort(summary: Summary) -> Text {
  hints = if summary.case.court.is_aided {
    summary.hints.with_noun("hint", "hints")
  } else {
    "unaided"
  }

  "{summary.sniffs.with_noun("sniff", "sniffs")}, {hints}"
}

// As in "1, 2 and 3".
pub fn in_words(items: [Text]) -> Text {
  last = items.last() else return "nobody"
  if items.size == 1 { last } else { "{items[..items.size - 1].join(", ")} and {last}" }
}

// A court's numbers, as a sentence would have them.
pub table spelled(number: Int) -> Text {
  8    => "eight"
  10   => "ten"
  11   => "eleven"
  12   => "twelve"
  20   => "twenty"
  else => "{number}"
}
