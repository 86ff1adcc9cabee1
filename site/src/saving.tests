// That moves reach storage and come back, and what becomes of those that it didn't take at first.
import test_tabs { BrowserTab, css, open_blank_tab, wait }
import ./case_file { CaseFile }
import ./playing {
  guess, look_at_files, name_culprits, night_case, open_case_two, open_muted, pick, prove_case_two,
  save_warning, sitting, sniff, sniff_unsaved,
}
import ./test_saves { store_files, store_text, stored_text, unread_text }

with test_tabs

test "a save has each kind of move, in the text that it has always had" {
  tab = open_case_two()
  sniff(tab, "Cleo")
  tab.click("Ask the clerk (3)")
  tab.visit(night_case)
  tab.click("Mark Ada not the cologne")
  sniff(tab, "Cleo Edie")
  name_culprits(tab, "Edie Cleo Femi")
  tab.click("Accuse")
  tab.click("Accuse them")
  expect tab.texts(css(".stamp")) == ["lucky"]
  expect stored_text(tab)
    == `{"files":[{"court":"high","number":2,"groups":[[2]],"advised":[1],"marks":[]},{"court":"night","number":594,"groups":[[2,4]],"advised":[],"accusation":{"first":2,"second":4,"cologne":5},"marks":[{"person":0,"role":"cologne"}]}]}`
}

test "a reload gives back neither sniffs nor hints, and the front door leads to the open case" {
  tab = open_case_two()
  sniff(tab, "Cleo")
  tab.click("Ask the clerk (3)")
  tab.reload()
  expect tab.is_visible("11 sniffs left") and tab.is_visible("Ask the clerk (2)")
  tab.visit("/")
  expect tab.address() == "/?court=high&case=2" and tab.texts(css("td.left")) == ["342"]
}

test "a closed case stays closed, and the front door then leads to a new one" {
  tab = open_case_two()
  guess(tab, "Ada Bo Cleo")
  tab.reload()
  expect tab.texts(css(".stamp")) == ["wrong"]
  tab.visit("/")
  expect tab.is_visible("12 sniffs left") and tab.address() != "/?court=high&case=2"
}

test "two tabs that sniff at once share one nose" {
  (one, other) = (open_case_two(), open_case_two())
  for _ in 0..11 { sniff(one, "Ada") }
  pick(one, "Cleo")
  pick(other, "Bo")
  one.click("Sniff")
  wait(100ms)
  other.click("Sniff")
  wait(3s)
  for tab in [one, other] {
    expect tab.is_visible("0 sniffs left")
    expect tab.texts(css("tbody tr:nth-child(12) .member")) == ["C"]
  }
}

test "a move keeps a thousand other cases, and one from another tab" {
  set_time_limit(120s)
  (one, other) = (open_case_two(), open_case_two())
  numbers = List.filled_by(1000, at => 101 + at)
  store_files(one, numbers.map(number => CaseFile { number, groups: [[0]] }))
  other.visit("/?case=3")
  for tab in [one, other] { pick(tab, "Ada") }
  for tab in [one, other] { tab.click("Sniff") }
  wait(3s)
  one.reload()
  one.click("Case files")
  expect one.texts(css(".files a")).sorted()
    == (numbers + [2, 3]).map(number => "High Court, case {number}").sorted()
}

test "the game can be played when nothing can be saved" {
  tab = open_case_two()
  tab.set_storage_full(true)
  prove_case_two(tab)
  expect tab.texts(css(".stamp")) == ["proved"]
}

test "once there's room, a move saves all that its tab has played, and keeps another tab's case" {
  set_time_limit(120s)
  (one, other) = (open_case_two(), open_muted("/?case=3"))
  sniff(one, "Cleo")
  sniff_unsaved(one, "Otto")
  sniff(other, "Ada")
  sniff(one, "Cleo Femi")
  pick(one, "Cleo Otto Femi")
  one.click("Accuse")
  wait(1s)
  one.click("Next case")
  sniff(one, "Ada")
  for tab in [one, other, open_case_two()] {
    tab.click("Case files")
    expect tab.texts(css(".files a"))
      == [sitting(one).replace("Case", "case"), "High Court, case 2", "High Court, case 3"]
    expect tab.texts(css(".files .muted"))
      == ["1 sniff, 0 hints", "3 sniffs, 0 hints", "1 sniff, 0 hints"]
    expect tab.texts(css(".files b")) == ["open", "proved", "open"]
    expect not tab.has_text(css("body"), "dropped")
  }
}

test "an unsaved move puts its case first in its own tab alone, and a reload loses it" {
  set_time_limit(120s)
  (one, other) = (open_case_two(), open_muted("/?case=3"))
  sniff(one, "Cleo")
  one.set_storage_full(true)
  sniff(one, "Otto")
  one.set_storage_full(false)
  sniff(other, "Ada")
  unsaved = look_at_files(one)
  expect unsaved[..2] == ["High Court, case 2", "2 sniffs, 0 hints"]
  expect unsaved[4..6] == ["High Court, case 3", "1 sniff, 0 hints"]
  saved = look_at_files(other)
  expect saved[..2] == ["High Court, case 3", "1 sniff, 0 hints"]
  expect saved[4..6] == ["High Court, case 2", "1 sniff, 0 hints"]
  expect one.has_text(css("body"), save_warning)
  one.reload()
  expect one.title().starts_with("342 left") and not one.has_text(css("body"), save_warning)
  expect look_at_files(one) == saved
}

test "when two tabs have moved in one case, the saved moves stand, and the other tab says so" {
  set_time_limit(120s)
  (one, other) = (open_case_two(), open_case_two())
  sniff(one, "Cleo")
  sniff_unsaved(one, "Otto")
  sniff(other, "Ada")
  sniff(one, "Bo")
  wait(1m)
  for tab in [one, other, open_case_two()] {
    expect tab.texts(css(".member")) == ["C", "A", "B"]
    expect tab.has_text(css("body"), "dropped") == (tab == one)
  }

  expect one.is_visible(
    "Another tab has moved in High Court, case 2, so the moves that this tab couldn't save there were dropped."
  )
}

test "a move that changes nothing counts as saved, so another tab's next move drops nothing" {
  (one, other) = (open_case_two(), open_case_two())
  one.click("Ask the clerk (3)")
  one.click("Ask the clerk (2)")
  sniff(other, "Cleo")
  expect one.texts(css(".inked .member")) == ["C"] and not one.has_text(css("body"), "dropped")
}

test "a warning that was dismissed comes back with the next move that can't be saved" {
  tab = open_case_two()
  sniff_unsaved(tab, "Cleo")
  tab.set_storage_full(true)
  sniff(tab, "Otto")
  expect tab.has_text(css("body"), save_warning)
  tab.set_storage_full(false)
  tab.click("Ask the clerk (3)")
  expect not tab.has_text(css("body"), save_warning)
  expect look_at_files(open_case_two())[1] == "2 sniffs, 1 hint"
}

test "a tab that didn't hear another's save still doesn't write over it" {
  tab = open_case_two()
  sniff_unsaved(tab, "Otto")
  store_files(tab, [2, 3].map(number => CaseFile { number, groups: [[0]] }), is_heard: false)
  sniff(tab, "Bo")
  expect tab.has_text(css("body"), "dropped")
  fresh = open_case_two()
  expect fresh.texts(css(".member")) == ["A", "B"]
  expect look_at_files(fresh).has("High Court, case 3")
}

test "unsaved moves outlast a save that's cleared or cut short, and even a free hint saves them" {
  tab = open_case_two()
  sniff(tab, "Cleo")
  tab.set_storage_full(true)
  tab.click("Ask the clerk (3)")
  tab.set_storage_full(false)
  text: Text? = each(none, some(`{"files":[{"numb`))
  store_text(tab, text)
  tab.click("Ask the clerk (2)")
  expect look_at_files(open_case_two())[1] == "1 sniff, 1 hint"
  expect unread_text(tab) == text
}

// The rest is a plain model of saving, written from README.md. Two tabs play two Night Court cases,
// while storage fills and empties.

type Which = Int where 0 <= it <= 1
type Act = sniff | mark | accuse | reload
data Step { tab: Which, case: Which, act: Act, is_full: Bool }
type Steps = List<Step> where it.size <= 8

// Each step uses another volunteer, so that no two moves are alike.
const volunteers: List<Text> = ["Ada", "Bo", "Cleo", "Dev", "Edie", "Femi", "Gus", "Hana"]

data Played { act: Act, name: Text }

// The tab has the first case behind it, so it can change cases without a reload.
fn open_both_cases() -> BrowserTab {
  tab = open_muted(night_case)
  tab.set_frame_rate(4)
  tab.click("Case files")
  tab.click("Night Court, case 595")
  tab
}

fn turn_to(tab: BrowserTab, case: Which) {
  if tab.address().ends_with("{594 + case}") { return }
  if case == 0 { tab.back() } else { tab.forward() }
}

fn play(tab: BrowserTab, move: Played) {
  match move.act {
    :sniff => sniff(tab, move.name)
    :mark => tab.click("Mark {move.name} not a stinker")
    :accuse => {
      tab.click("Name the culprits")
      pick(tab, "{move.name} Kofi Lola")
      tab.click("Accuse")
      tab.click("Accuse them")
    }
    :reload => tab.reload()
  }

  wait(1s)
}

fn expect_to_show(tab: BrowserTab, moves: [Played]) {
  expect tab.texts(css(".inked .member"))
    == moves.filter(it => it.act == :sniff).map(it => "{it.name.first_bytes(1)}")
  is_closed = moves.any(it => it.act == :accuse)
  expect (tab.count(css(".stamp")) == 1) == is_closed
  if not is_closed {
    expect tab.texts(css(".place:has(.marks [aria-pressed=true]) .name"))
      == moves.filter(it => it.act == :mark).map(it => copy it.name)
  }
}

test "each move is saved or its tab says that it isn't, and no saved move is lost" (steps: Steps) {
  set_time_limit(120s)
  store_files(open_blank_tab(), [594, 595].map(number => CaseFile { court: :night, number }))
  tabs = [open_both_cases(), open_both_cases()]
  var saved = List.filled(2, List<Played>()), unsaved = List.filled(2, saved)
  for at, step in steps {
    (tab, other) = (tabs[step.tab], tabs[1 - step.tab])
    move = Played { act: step.act, name: volunteers[at] }
    is_closed = (saved[step.case] + unsaved[step.tab][step.case]).any(it => it.act == :accuse)
    if is_closed and step.act != :reload { continue }

    // Going by way of the other case clears any names that were picked before.
    turn_to(tab, 1 - step.case)
    turn_to(tab, step.case)
    tab.set_storage_full(step.is_full)
    play(tab, move)
    tab.set_storage_full(false)
    is_warned = tab.has_text(css("body"), save_warning)
    expect is_warned == (step.is_full and step.act != :reload)
    if is_warned { tab.click("Dismiss") }

    var dropped = List<Which>()
    if step.act == :reload {
      unsaved[step.tab] = [[], []]
    } else {
      unsaved[step.tab][step.case].push(move)
      for case in 0..2 {
        if step.is_full or unsaved[step.tab][case].is_empty() { continue }
        saved[case] += replace(edit unsaved[step.tab][case], [])
        if not replace(edit unsaved[1 - step.tab][case], []).is_empty() { dropped.push(case) }
      }
    }

    expect not tab.has_text(css("body"), "dropped")
    for case in 0..2 {
      expect other.has_text(css("body"), "Night Court, case {594 + case}") == dropped.has(case)
    }

    if not dropped.is_empty() { other.click("Dismiss") }
    expect_to_show(tab, saved[step.case] + unsaved[step.tab][step.case])
  }

  fresh = open_both_cases()
  for case in 0..2 {
    for which, tab in tabs {
      turn_to(tab, case)
      expect_to_show(tab, saved[case] + unsaved[which][case])
    }

    turn_to(fresh, case)
    expect_to_show(fresh, saved[case])
  }
}
