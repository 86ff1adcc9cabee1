// Steps that the page tests share.
import test_tabs { BrowserTab, css, open_blank_tab, open_tab, wait }

// The sound is turned off, since a test that plays any has to move to Chromium, which is slower.
pub fn open_muted(address: Str, browser: Str = "tab") -> BrowserTab {
  tab = open_tab(address, browser: browser)
  if tab.is_visible("Mute") { tab.click("Mute") }
  tab
}

// In the High Court's case 2, Cleo and Otto are the stinkers, and Femi wears the cologne.
pub fn open_case_two(browser: Str = "tab") -> BrowserTab {
  open_muted("/?case=2", browser: browser)
}

// A screen has to be set up before the page loads. The sound is left on.
pub fn open_on_screen(address: Str, width: Int, height: Int, has_touch: Bool = true) -> BrowserTab {
  tab = open_blank_tab()
  if has_touch { tab.add_touch_screen() }
  tab.resize(width, height)
  tab.visit(address)
  tab
}

// In these two, Cleo and Edie are the stinkers, and Femi wears the cologne.
pub const small_case = "/?court=small&case=195"
pub const night_case = "/?court=night&case=594"

// The court and the case, as the masthead names them.
pub fn sitting(tab: BrowserTab) -> Text { tab.texts(css(".court-name, .case-number")).join(", ") }

// A court's row in Case files: how many of its cases were proved, lucky and wrong.
pub fn tally_of(tab: BrowserTab, court: Str) -> List<Text> {
  cells = tab.texts(css(".tally td"))
  at = cells.find_where(cell => cell == court) else panic("every court has a row")
  cells[at + 1..at + 4]
}

// The rows in Case files, one part after another.
pub fn listed(tab: BrowserTab) -> List<Text> { tab.texts(css(".files li > *")) }

// The same, from a look at Case files that leaves it closed.
pub fn look_at_files(tab: BrowserTab) -> List<Text> {
  tab.click("Case files")
  parts = listed(tab)
  tab.click("Close")
  parts
}

pub fn choose(tab: BrowserTab, title: Str) {
  tab.click(css(".court-name"))
  tab.click(title)
}

pub fn type_keys(tab: BrowserTab, keys: Str) {
  for key in keys.words() { tab.press(key) }
}

pub fn pick(tab: BrowserTab, names: Str) {
  for name in names.words() { tab.click(name) }
}

pub fn name_culprits(tab: BrowserTab, names: Str) {
  tab.click("Name the culprits")
  pick(tab, names)
}

// Sniffs whoever is in the booth already, and waits for the verdict.
pub fn sniff_booth(tab: BrowserTab) {
  tab.click("Sniff")
  wait(2s)
}

pub fn sniff(tab: BrowserTab, names: Str) {
  pick(tab, names)
  sniff_booth(tab)
}

// The sentence under the names that are picked.
pub fn assessed(tab: BrowserTab) -> Text { tab.texts(css(".assessment")).join("") }

pub fn guess(tab: BrowserTab, names: Str) {
  name_culprits(tab, names)
  tab.click("Accuse")
  tab.click("Accuse anyway")
}

pub fn prove_case_two(tab: BrowserTab) {
  for names in ["Cleo", "Otto", "Cleo Femi"] { sniff(tab, names) }
  pick(tab, "Otto Cleo Femi")
  tab.click("Accuse")
  wait(1s)
}

pub const save_warning = "Your changes couldn't be saved on this device."

// Sniffs while storage is full, dismisses the warning, and makes room again.
pub fn sniff_unsaved(tab: BrowserTab, names: Str) {
  tab.set_storage_full(true)
  sniff(tab, names)
  expect tab.has_text(css("body"), save_warning)
  tab.click("Dismiss")
  tab.set_storage_full(false)
}
