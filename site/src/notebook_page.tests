import test_tabs { css }
import ./playing { open_case_two, pick, sniff }

with test_tabs

test "the notebook starts blank" {
  tab = open_case_two()
  expect tab.texts(css(".remaining")) == ["3,420 explanations left"]
  expect tab.count(css(".member")) == 0
  expect tab.texts(css(".findings dd")).all(text => text == "nobody for certain")
  expect tab.texts(css("#notes-on-19 .odds")) == ["Stinker 10%", "Cologne 5%"]
}

test "each row has its group, its verdict and the number of explanations after it" {
  tab = open_case_two()
  sniff(tab, "Cleo")
  sniff(tab, "Femi Ada Cleo")
  pick(tab, "Tariq Bo")
  expect tab.texts(css("tbody tr:nth-child(1) .member")) == ["C"]
  expect tab.texts(css("tbody tr:nth-child(2) .member")) == ["A", "C", "F"]
  expect tab.texts(css("tbody tr:nth-child(3).penciled .member")) == ["B", "T"]
  expect tab.texts(css("td.verdict")) == ["stinks", "passes"]

  // Cleo leaves 19 partners times 18 wearers, and then 2 wearers times 18 partners.
  expect tab.texts(css("td.left")) == ["342", "36"]
  expect tab.texts(css(".remaining")) == ["36 explanations left"]
  expect tab.texts(css("#notes-on-0 .odds")) == ["Stinker 3%", "Cologne 50%"]
  expect tab.texts(css("#notes-on-1 .odds")) == ["Stinker 6%", "Cologne no"]
}

test "people are cleared and exposed on their cards and in the notebook alike" {
  tab = open_case_two()
  sniff(tab, "Ada Bo")
  expect tab.count(css(".volunteer.cleared")) == 0
  sniff(tab, "Ada Bo Cleo")
  sniff(tab, "Cleo Femi")
  expect tab.texts(css(".findings dd")) == ["Ada and Bo", "Cleo", "Femi"]
  expect tab.texts(css(".volunteer.cleared .name")) == ["Ada", "Bo"]
  expect tab.texts(css("th.cleared")) == ["A", "B"]
  expect tab.texts(css("td.cleared .member")) == ["A", "B", "A", "B"]
  expect tab.texts(css(".volunteer .finding")) == ["Cleared", "Cleared", "Stinker", "Cologne"]
}

test "an earlier group can be put back in the booth, in place of whoever is there" {
  tab = open_case_two()
  sniff(tab, "Ada Bo")
  sniff(tab, "Dev")
  pick(tab, "Gus")
  tab.click("Reuse group 1")
  expect tab.texts(css(".volunteer[aria-pressed=true] .name")) == ["Ada", "Bo"]
}

test "the last few explanations are listed, and one can be taken up as a theory" {
  tab = open_case_two()
  for names in ["Cleo", "Otto"] { sniff(tab, names) }
  expect tab.count(css(".shortlist li")) == 0
  sniff(tab, "Cleo Femi Gus")
  expect tab.texts(css(".shortlist .tag")) == ["Cleo", "Otto", "Femi", "Cleo", "Otto", "Gus"]
  tab.click("Cleo and Otto stink, and Gus wears the cologne")
  expect tab.texts(css(".seat strong")) == ["Cleo", "Otto", "Gus"]

  // Gus is the seventh volunteer, and the first column holds the row's number.
  expect tab.attribute(css("col:nth-child(8)"), "class") == "cologne"
  expect tab.count(css("col.stinker")) == 2
  for column in [4, 16] {
    expect tab.attribute(css("col:nth-child({column})"), "class") == "stinker"
  }
}
