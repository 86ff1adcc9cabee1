// What fits on the screen, from a small phone up.
import test_tabs { BrowserTab, css, wait }
import ./case_file { CaseFile }
import ./playing {
  guess, listed, look_at_files, name_culprits, night_case, open_case_two, open_muted,
  open_on_screen, pick, sniff, sniff_booth, tally_of,
}
import ./smell { Explanation }
import ./test_saves { ada_alone, store_files }
import ./trial { Case, CaseNumber, Outcome, culprits_of }

with test_tabs

// The page is at its top, and is no wider than the screen.
fn expect_unscrolled(tab: BrowserTab) {
  expect tab.bounding_box(css(".masthead")).y == 0.0
  expect not tab.overflows_horizontally(css("html"))
}

// The courtroom and the notebook both end on the screen.
fn expect_sheets_in_view(tab: BrowserTab, height: Int) {
  expect_unscrolled(tab)
  expect tab.bounding_boxes(css(".sheet")).map(it => it.y + it.height < F64(height)) == [true, true]
}

// The judge, his words, the volunteers and the bar are whole, each below the last.
fn expect_court_in_view(tab: BrowserTab, volunteers: Int, height: Int) {
  wait(1s)
  expect_unscrolled(tab)
  (stage, speech) = (tab.bounding_box(css(".stage")), tab.bounding_box(css(".speech")))
  expect stage.height >= 70.0 and stage.y + stage.height <= speech.y
  bar = tab.bounding_box(css(".action-bar"))
  places = tab.bounding_boxes(css(".place"))
  expect places.size == volunteers
  expect places.all(it => it.y >= speech.y + speech.height and it.y + it.height <= bar.y)
  expect bar.y + bar.height <= F64(height)
}

test "on a phone, the judge, every volunteer and the Sniff button are in view together" {
  set_time_limit(120s)
  tab = open_case_two()
  tab.resize(375, 740)
  pick(tab, "Tariq")
  last = tab.bounding_box("Tariq")
  expect last.y + last.height <= tab.bounding_box(css(".action-bar")).y
  expect tab.bounding_box(css(".stage")).y >= 0.0
  expect not tab.overflows_horizontally(css("html"))
}

test "at 390 by 664, the bar hides none of the High Court's twenty" {
  set_time_limit(120s)
  tab = open_on_screen("/?case=2", 390, 664)
  expect_court_in_view(tab, 20, 664)
  pick(tab, "Cleo")
  expect_court_in_view(tab, 20, 664)
  sniff_booth(tab)
  expect_court_in_view(tab, 20, 664)
  name_culprits(tab, "Ada Bo Cleo")
  expect_court_in_view(tab, 20, 664)
}

test "every court fits a phone of that size or larger, from the first sniff to the last" {
  set_time_limit(120s)
  court = each(Court.all)
  (width, height) = each((390, 664), (390, 740), (412, 700), (430, 664), (430, 830), (600, 664))
  tab = open_on_screen("/?court={court.name}&case=99999", width, height)
  expect_court_in_view(tab, court.headcount, height)
  sniff(tab, "Ada")
  expect_court_in_view(tab, court.headcount, height)

  // A group that's sure of its verdict has the longest forecast.
  pick(tab, "Ada")
  expect_court_in_view(tab, court.headcount, height)

  // Names that don't fit any of the sniffs have the longest assessment.
  store_files(tab, [CaseFile { court, number: 99_999, groups: ada_alone(court.sniff_limit - 1) }])
  sniff_booth(tab)
  expect_court_in_view(tab, court.headcount, height)
  pick(tab, if tab.has_text(css(".inked"), "passes") { "Ada Bo Cleo" } else { "Bo Cleo Ada" })
  expect court == :night or tab.has_text(css(".assessment"), "doesn't fit sniffs 1, 2, 3")
  expect_court_in_view(tab, court.headcount, height)
}

test "the stage and the portraits give up only the height that their court needs" {
  set_time_limit(120s)
  (court, height, stage, portrait) = each(
    ("small", 664, 141.75, 46.0),
    ("county", 664, 141.75, 46.0),
    ("high", 664, 108.0, 38.0),
    ("night", 664, 70.0, 34.0),
    ("high", 740, 130.0, 46.0),
    ("high", 800, 141.75, 46.0),
    ("night", 800, 80.0, 34.0),
  )

  tab = open_on_screen("/?court={court}&case=2", 390, height)
  expect tab.bounding_box(css(".stage")).height == stage
  expect tab.bounding_box(css(".place:first-child .portrait")).height == portrait
}

test "at 1366 by 768, both sheets end on the screen while accusing" {
  set_time_limit(120s)
  tab = open_case_two()
  tab.resize(1366, 768)

  // Six explanations make the longest shortlist, and so the tallest notebook.
  for names in ["Cleo", "Otto", "Cleo Femi Gus Hana Ivan Juno Kofi"] { sniff(tab, names) }
  name_culprits(tab, "Ada Bo Dev")
  expect tab.count(css(".shortlist li")) == 6
  expect_sheets_in_view(tab, 768)
}

fn expect_night_court_in_view(tab: BrowserTab, height: Int) {
  expect_sheets_in_view(tab, height)
  expect tab.bounding_boxes(css(".marks button")).all(it => it.width >= 24.0 and it.height >= 24.0)
}

test "on a phone, the Night Court's volunteers and the whole grid are on the screen together" {
  set_time_limit(120s)
  tab = open_on_screen(night_case, 390, 800, has_touch: each(true, false))
  expect_night_court_in_view(tab, 800)
  store_files(tab, [CaseFile { court: :night, number: 594, groups: ada_alone(10) }])
  sniff(tab, "Lola")
  expect_night_court_in_view(tab, 800)
  pick(tab, "Cleo Edie Femi")
  expect_night_court_in_view(tab, 800)
  tab.resize(1366, 768)
  expect_night_court_in_view(tab, 768)
}

test "the warning of a failed save covers no control, so the game can go on under it" {
  set_time_limit(120s)
  (width, height) = each((390, 664), (800, 900), (1040, 768), (1366, 768))
  tab = open_on_screen("/?court={each("high", "night")}&case=2", width, height)
  tab.set_storage_full(true)
  sniff(tab, "Ada")
  warning = tab.bounding_box(css(".save-warning"))
  expect warning.y >= 0.0 and warning.y + warning.height <= F64(height)
  expect not tab.bounding_boxes(css(".masthead button, .desk button"))
    .any(it => it.overlaps(warning))
}

test "on a phone, a long row in Case files takes two lines and nothing is cut off" {
  set_time_limit(120s)
  tab = open_muted("/?court=county&case=99999")
  tab.resize(390, 800)
  for _ in 0..11 { sniff(tab, "Ada") }
  expect tab.texts(css("td.verdict")) == List.filled(11, "passes")
  tab.click("Case files")
  expect listed(tab)
    == ["County Court, case 99999", "11 sniffs, 0 hints", "550 explanations left", "out of sniffs"]
  expect not tab.overflows_horizontally(css("html, dialog, .files, .files li, .files li > *"))
  row = tab.bounding_box(css(".files li"))
  expect row.x >= 0.0 and row.x + row.width <= 390.0 and row.height < 75.0
  tab.click("Close")
  guess(tab, "Ada Bo Cleo")
  expect look_at_files(tab) == ["County Court, case 99999", "11 sniffs, 0 hints", "wrong"]
  expect tab.title() == "Wrong · County Court, case 99999 · The Deodorant Judge"
}

fn closed_file(court: Court, number: CaseNumber, outcome: Outcome) -> CaseFile {
  truth = culprits_of(Case { court, number })
  (first, second, cologne) = (truth.first, truth.second, truth.cologne)
  match outcome {
    :proved => CaseFile {
      court,
      number,
      groups: [[first], [second], [first, cologne]],
      accusation: truth,
    }
    :lucky => CaseFile { court, number, accusation: truth }
    :wrong => CaseFile { court, number, accusation: Explanation.naming(cologne, second, first) }
  }
}

// Opens Case files with this many of each outcome in one court.
fn open_tallies(tab: BrowserTab, court: Court, count: Size) {
  store_files(tab, List.filled_by(3 * count, at => closed_file(court, 1 + at, Outcome.all[at % 3])))
  tab.click("Case files")
  wait(1s)
  expect tally_of(tab, court.title) == List.filled(3, "{count}")
}

fn expect_tallies_whole(tab: BrowserTab, width: Int) {
  expect not tab.overflows_horizontally(css("html, dialog, .tally, .tally *"))
  frame = tab.bounding_box(css(".tally"))
  expect frame.x >= 0.0 and frame.x + frame.width <= F64(width)
  cells = tab.bounding_boxes(css(".tally th, .tally td"))
  expect cells.size == 20
  expect cells.all(it => it.x >= frame.x and it.x + it.width <= frame.x + frame.width)
}

test "a hundred of each outcome can be read on a narrow phone" {
  set_time_limit(120s)
  (width, height) = each((360, 740), (320, 640))
  tab = open_on_screen("/?case=2", width, height)
  open_tallies(tab, :county, 100)
  expect_tallies_whole(tab, width)
}

test "the largest counts of three digits can be read at any width from 320 up" {
  set_time_limit(120s)
  tab = open_on_screen("/?case=2", 320, 640)
  open_tallies(tab, :small, 999)
  for width in [320, 340, 360, 375, 390, 412, 430, 479, 480, 639, 640, 768] {
    tab.resize(width, 640)
    expect_tallies_whole(tab, width)
  }
}
