import test_tabs { css, open_tab }
import ./playing { prove_case_two }

with test_tabs

test "muting lasts through a reload" {
  tab = open_tab("/?case=2")
  tab.click("Mute")
  tab.reload()
  tab.click("Unmute")
  expect tab.is_visible("Mute")
}

test "a real browser plays a case's sounds without an error" {
  set_time_limit(120s)
  tab = open_tab("/?case=2")
  prove_case_two(tab)
  expect tab.texts(css(".stamp")) == ["proved"]
}
