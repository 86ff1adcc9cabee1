import ./notebook { Sniff }
import ./smell { Verdict }

test "the clerk opens with eight people, which is the most even split that there is" {
  notebook = Notebook(:high)
  group = suggestion(notebook) else panic("there's plenty to find out")
  expect group.members().size == 8

  // Any of the 12 outsiders wears the cologne, and 116 of the 171 pairs have someone inside.
  expect notebook.forecast(group).if_stinks == 12 * 116
}

// Follows the clerk's advice down both verdicts of every sniff, and counts the truths that she
// proves.
fn cases_proved(notebook: Notebook) -> Int {
  group = suggestion(notebook) else return 1
  if notebook.sniffs.size == notebook.court.sniff_limit { return 0 }
  var proved = 0
  for verdict in Verdict.all {
    var next = copy notebook
    next.record(Sniff { group, verdict })
    proved += cases_proved(next)
  }

  proved
}

test "the clerk proves at least 95% of all cases in a dozen sniffs, so the game can be won" {
  set_time_limit(120s)
  expect cases_proved(Notebook(:high)) >= 3420 * 95 / 100
}

test "in the smaller courts, the clerk proves every case" {
  set_time_limit(120s)
  expect cases_proved(Notebook(:small)) == 168
  expect cases_proved(Notebook(:county)) == 660
}
