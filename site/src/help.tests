import test_tabs { css }
import ./playing { open_case_two, open_muted }

test "the examples show a pass, a stink and a masked stink" with test_tabs {
  tab = open_case_two()
  tab.click("How to play")
  expect tab.texts(css("figcaption b")) == ["passes", "stinks", "passes"]
  expect tab.count(css("figure:nth-child(3) .stinker")) == 1
  expect tab.count(css("figure:nth-child(3) .cologne")) == 1
  tab.click("Got it")
  expect tab.count(css("dialog")) == 0
}

test "the help goes by the court's own numbers" with test_tabs {
  (court, people, start, last_key) = each(
    ("small", "eight", "168 explanations to start with, and ten sniffs are enough", "H"),
    ("county", "twelve", "660 explanations to start with, and eleven sniffs are enough", "L"),
    ("night", "twelve", "660 explanations to start with, and eleven sniffs are enough", "L"),
    ("high", "twenty", "3,420 explanations to start with, and twelve sniffs are only just", "T"),
  )

  tab = open_muted("/?court={court}")
  tab.click("How to play")
  expect tab.has_text(css(".help"), "Of the {people} volunteers")
    and tab.has_text(css(".help"), start)
  expect tab.texts(css(".help .shortcut"))[..2] == ["A", last_key]
}

test "only the Night Court's help tells of the pencil and its keys" with test_tabs {
  court = each(Court.all)
  tab = open_muted("/?court={court.name}")
  tab.click("How to play")
  expect tab.texts(css(".help p")).any(it => it.starts_with("The clerk has gone home"))
    == (court == :night)
  keys = tab.texts(css(".help .shortcut"))
  if court == :night {
    expect keys == ["A", "L", "Enter", "Backspace", "1", "2"]
  } else {
    expect keys[2..] == ["Enter", "Backspace"]
  }
}

expect Court.all.all(court => court.can_hear(pretend))
