// Steps that the page tests share.
import test_tabs { BrowserTab, open_tab, wait }

// In case 2, Cleo and Otto are the stinkers, and Femi wears the cologne.
// The sound is turned off, since a test that plays any has to move to Chromium, which is slower.
pub fn open_case_two(browser: Str = "tab") -> BrowserTab {
  tab = open_tab("/?case=2", browser: browser)
  if tab.is_visible("Mute") { tab.click("Mute") }
  tab
}

pub fn pick(tab: BrowserTab, names: Str) {
  for name in names.words() { tab.click(name) }
}

pub fn name_culprits(tab: BrowserTab, names: Str) {
  tab.click("Name the culprits")
  pick(tab, names)
}

pub fn sniff(tab: BrowserTab, names: Str) {
  pick(tab, names)
  tab.click("Sniff")
  wait(2s)
}

pub fn guess(tab: BrowserTab, names: Str) {
  name_culprits(tab, names)
  tab.click("Accuse")
  tab.click("Accuse anyway")
}

pub fn prove_case_two(tab: BrowserTab) {
  for names in ["Cleo", "Otto", "Cleo Femi"] { sniff(tab, names) }
  pick(tab, "Otto Cleo Femi")
  tab.click("Accuse")
  wait(1s)
}
