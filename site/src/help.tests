import test_tabs { css }
import ./playing { open_case_two }

test "the examples show a pass, a stink and a masked stink" with test_tabs {
  tab = open_case_two()
  tab.click("How to play")
  expect tab.texts(css("figcaption b")) == ["passes", "stinks", "passes"]
  expect tab.count(css("figure:nth-child(3) .stinker")) == 1
  expect tab.count(css("figure:nth-child(3) .cologne")) == 1
  tab.click("Got it")
  expect tab.count(css("dialog")) == 0
}
