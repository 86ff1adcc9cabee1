// Plays whole games by clicking, and reads the page back against a plain model. The model is
// written from SPEC.md and README.md's tables, and shares no code with the game.
import random
import test_tabs { BrowserTab, css }
import ./playing { look_at_files, name_culprits, open_muted, sniff }

with test_tabs

const everyone: List<Text> = "Ada Bo Cleo Dev Edie Femi Gus Hana Ivan Juno Kofi Lola Milo Nia Otto Pia Quinn Rosa Sven Tariq".words()
  .list()
  .map(name => copy name)

data Trio { stinkers: List<Text>, wearer: Text }

table Sitting | title: Str               | query: Str              | headcount: Size | sniffs: Int | partner: Str {
  small       | "Small Claims, case 195" | "court=small&case=195"  | 8               | 10          | "Edie"
  county      | "County Court, case 308" | "court=county&case=308" | 12              | 11          | "Edie"
  high        | "High Court, case 2"     | "case=2"                | 20              | 12          | "Otto"
  night       | "Night Court, case 594"  | "court=night&case=594"  | 12              | 11          | "Edie"
}

fn Sitting.people(self) -> List<Text> { everyone[..@headcount] }

// In each of these cases, Cleo is one of the stinkers, and Femi wears the cologne.
fn Sitting.truth(self) -> Trio { Trio { stinkers: ["Cleo", @partner], wearer: "Femi" } }

fn every_trio(people: [Text]) -> List<Trio> {
  var trios = List<Trio>()
  for at, one in people {
    for other in people[at + 1..] {
      for wearer in people {
        if wearer != one and wearer != other { trios.push(Trio { stinkers: [one, other], wearer }) }
      }
    }
  }

  trios
}

fn Trio.is_smelled_in(self, group: [Text]) -> Bool {
  @stinkers.any(name => group.has(name)) and not group.has(@wearer)
}

// The most even of a few random groups, so that a game gets somewhere.
fn useful_group(people: [Text], left: [Trio], edit rng: random.Rng) -> List<Text> {
  var groups = List<List<Text>>()
  for size in 3..=min(9, people.size) {
    for _ in 0..4 { groups.push(rng.sample(people, size)) }
  }

  groups.min_by(group => (2 * left.count(it => it.is_smelled_in(group)) - left.size).abs())
    else panic("there are groups")
}

fn shown_odds(part: Int, whole: Int) -> Text {
  if part == 0 { return "no" }
  if part == whole { return "100%" }
  "{(100.0 * F64(part) / F64(whole)).round().to_int_clamped(1, 99)}%"
}

fn expect_notebook(tab: BrowserTab, people: [Text], left: [Trio], has_cards: Bool = true) {
  var cleared = List<Text>(), findings = List<Text>(), odds = List<Text>()
  for name in people {
    stinks = left.count(it => it.stinkers.has(name))
    wears = left.count(it => it.wearer == name)
    if stinks + wears == 0 {
      cleared.push(name)
      findings.push("Cleared")
    } else if stinks == left.size or wears == left.size {
      findings.push(if stinks > 0 { "Stinker" } else { "Cologne" })
    } else {
      odds.push("Stinker {shown_odds(stinks, left.size)}")
      odds.push("Cologne {shown_odds(wears, left.size)}")
    }
  }

  expect tab.texts(css("th.cleared")) == cleared.map(name => "{name.first_bytes(1)}")
  if has_cards {
    expect tab.texts(css(".volunteer.cleared .name")) == cleared
    expect tab.texts(css(".volunteer .finding")) == findings
    expect tab.texts(css(".volunteer .odds")) == odds
  }

  expect tab.texts(css(".remaining strong")) == [left.size.with_commas()]
  expect tab.texts(css("td.left")).last() == left.size.with_commas()
  expect tab.texts(css(".shortlist .tag"))
    == if left.size <= 6 { left.flat_map(it => it.stinkers + [it.wearer]) } else { [] }
}

// An open case's title, and its row in Case files after the name and the sniffs.
fn expect_progress(tab: BrowserTab, sitting: Sitting, left: Int, sniffs: Int) {
  is_night = sitting == :night
  (status, news): (Text, Text) = if left == 1 and not is_night {
    ("ready to accuse", "Ready to accuse")
  } else if sniffs == sitting.sniffs {
    ("out of sniffs", "Out of sniffs")
  } else {
    ("open", if is_night { "Open" } else { "{left.with_commas()} left" })
  }

  count = if left == 1 { "1 explanation left" } else { "{left.with_commas()} explanations left" }
  expect tab.title() == "{news} · {sitting.title} · The Deodorant Judge"
  expect look_at_files(tab)[2..].join(", ") == if is_night { status } else { "{count}, {status}" }
}

// Returns the explanations that are left, and the verdicts as the report should show them.
fn play(tab: BrowserTab, sitting: Sitting, seed: Int, until_left: Int) -> (List<Trio>, List<Text>) {
  (people, truth) = (sitting.people(), sitting.truth())
  var rng = random.new(seed), left = every_trio(people), verdicts = List<Text>()
  while left.size > until_left and verdicts.size < sitting.sniffs {
    group = useful_group(people, left, edit rng)
    does_stink = truth.is_smelled_in(group)
    sniff(tab, group.join(" "))
    left.retain(it => it.is_smelled_in(group) == does_stink)
    is_masked = not does_stink and truth.stinkers.any(name => group.has(name))
    verdicts.push(if does_stink { "stinks" } else if is_masked { "masked" } else { "passes" })
    expect tab.texts(css(".speech strong"))
      == [if does_stink { "It stinks!" } else { "It passes." }]
    expect tab.texts(css("td.verdict")).last() == if does_stink { "stinks" } else { "passes" }
    expect tab.has_text(css(".speech"), "that settles it") == (left.size == 1 and sitting != :night)
    if sitting != :night { expect_notebook(tab, people, left) }
    expect_progress(tab, sitting, left.size, verdicts.size)
  }

  (left, verdicts)
}

type Accused = culprits | rival | ruled_out

test "the page agrees with a plain model, from the first sniff to the report" {
  set_time_limit(120s)
  (seed, until_left, accused, outcome, headline) = each(
    (1, 1, Accused.culprits, "proved", "Guilty, and proved!"),
    (2, 1, Accused.ruled_out, "wrong", "Mistrial!"),
    (3, 3, Accused.culprits, "lucky", "Guilty, as it happens."),
    (4, 6, Accused.rival, "wrong", "Mistrial!"),
    (5, 200, Accused.culprits, "lucky", "Guilty, as it happens."),
  )

  expect_game(:high, seed, until_left, accused, outcome, headline)
}

test "the other courts agree with the model too" {
  set_time_limit(120s)
  sitting = each(Sitting.small, Sitting.county, Sitting.night)
  (seed, until_left, accused, outcome, headline) = each(
    (1, 1, Accused.culprits, "proved", "Guilty, and proved!"),
    (3, 12, Accused.culprits, "lucky", "Guilty, as it happens."),
    (4, 6, Accused.rival, "wrong", "Mistrial!"),
  )

  expect_game(sitting, seed, until_left, accused, outcome, headline)
}

fn expect_game(
  sitting: Sitting,
  seed: Int,
  until_left: Int,
  accused: Accused,
  outcome: Str,
  headline: Str,
) {
  tab = open_muted("/?{sitting.query}")
  truth = sitting.truth()
  (left, verdicts) = play(tab, sitting, seed, until_left)
  found = match accused {
    :culprits => some(truth)
    :rival => left.first_where(it => it != truth)
    :ruled_out => every_trio(sitting.people()).first_where(it => not left.has(it))
  }

  names = found else panic("the game leaves such a trio")
  name_culprits(tab, "{names.stinkers.join(" ")} {names.wearer}")
  is_told_of_proof = left == [names] and sitting != :night
  expect tab.has_text(css(".assessment"), "You have proof.") == is_told_of_proof
  tab.click("Accuse")
  yes = if sitting == :night { "Accuse them" } else { "Accuse anyway" }
  expect tab.is_visible(yes) == not is_told_of_proof
  if not is_told_of_proof { tab.click(yes) }
  expect_notebook(tab, sitting.people(), left, has_cards: false)
  expect tab.texts(css(".stamp")) == [outcome] and tab.texts(css(".speech strong")) == [headline]
  expect tab.title().lower_ascii().starts_with("{outcome} · ")
  expect tab.texts(css("td.verdict")) == verdicts
  expect tab.texts(css(".reasons p"))[1].starts_with(match accused {
    :culprits if left.size == 1 => "You proved it in {verdicts.size} sniffs."
    :culprits => "You were right, but by luck: {left.size} explanations still fit"
    :rival => "Your accusation fit the notebook, but it was a 1 in {left.size} guess."
    :ruled_out => "Your accusation had already been ruled out"
  })

  expect tab.has_text(css(".reasons"), "For all you knew") == (outcome == "lucky")
  expect tab.has_text(css(".reasons"), "hid a stinker") == verdicts.has("masked")
  tab.click("Challenge a friend")
  help = if sitting == :night { "unaided" } else { "0 hints" }
  expect (tab.copied() else "").starts_with(
    "The Deodorant Judge, {sitting.title}: {outcome} ({verdicts.size} sniffs, {help})"
  )
}
