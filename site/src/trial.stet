// One case as it's tried: a hidden truth, up to a dozen sniffs, one accusation and a report.
import random
import ./courts { Court }
import ./notebook { Notebook, Sniff, fits, is_only_fit }
import ./smell { Explanation, Group, Person }

pub const last_case_number = 99_999

pub type CaseNumber = Int where 1 <= it <= last_case_number

// The same number in another court is another case.
pub data Case { court: Court, number: CaseNumber }

pub type Outcome = proved | lucky | wrong

pub data Report {
  outcome: Outcome,
  truth: Explanation,
  accusation: Explanation,
  // Some other explanation than the truth that fits every sniff, if there is one.
  rival: Explanation?,
}

// The truth is private, so the page learns it only from the report, after the accusation.
pub type Trial {
  truth: Explanation,
  pub readonly notebook: Notebook,
  pub readonly accusation: Explanation?,
}
  // The culprits are among the court's volunteers, and the judge never gives a false verdict.
  claim fits(@truth, @notebook.court, @notebook.sniffs)
  // He never sniffs more often than the court allows.
  claim @notebook.sniffs.size <= match @notebook.court {
    :small => 10
    :county | :night => 11
    :high => 12
  }
  // Nobody who is absent is sniffed or accused.
  claim every sniff in @notebook.sniffs { @notebook.court.calls_all(sniff.group) }
  claim if @accusation is some(names) { @notebook.court.can_hear(names) }

pub fn Trial.new(court: Court, truth: Explanation) -> Trial {
  require court.can_hear(truth)
  claim result.notebook.court == court
  claim result.truth == truth and result.notebook.sniffs.is_empty() and result.accusation is none

  Trial { truth, notebook: Notebook(court), accusation: none }
}

// Lets another module's claims speak of the truth, which its code can't read.
pub spec fn Trial.is_about(self, truth: Explanation) -> Bool { @truth == truth }

// The same case always has the same culprits, so that it can be shared.
pub fn culprits_of(case: Case) -> Explanation {
  claim case.court.can_hear(result)

  var rng = random.stream(case.number, case.court.stream)
  [one, other, cologne] =
    rng.sample(case.court.volunteers(), 3) else panic("there are over three volunteers")
  Explanation.naming(one, other, cologne) else panic("a sample has nobody twice")
}

pub fn Trial.sniffs_left(self) -> Int { Int(@notebook.court.sniff_limit) - @notebook.sniffs.size }

// The notebook with all that follows from the sniffs, if the player may see that.
pub fn Trial.full_notebook(self) -> read Notebook? {
  claim (result is none) == (@notebook.court == :night and @accusation is none)
  claim if result is some(shown) { identical(shown, @notebook) }

  if @notebook.court.is_aided or @accusation is not none { @notebook } else { none }
}

// Returns false if the nose is spent, the case is closed, or the group is empty or has someone who
// is absent.
pub fn Trial.sniff(edit self, group: Group) -> Bool {
  claim result
    == (old @notebook.sniffs.size < @notebook.court.sniff_limit
      and old @accusation is none
      and not group.is_empty()
      and @notebook.court.calls_all(group))
  claim if result {
    @notebook.sniffs == old @notebook.sniffs + [Sniff { group, verdict: @truth.verdict_on(group) }]
  } else {
    identical(self, old self)
  }

  claim @truth == old @truth and @accusation == old @accusation
  claim @notebook.court == old @notebook.court

  if @sniffs_left() == 0 or @accusation is not none or group.is_empty() { return false }
  if not @notebook.court.calls_all(group) { return false }
  @notebook.record(Sniff { group, verdict: @truth.verdict_on(group) })
  true
}

// Only the first accusation counts.
pub fn Trial.accuse(edit self, accusation: Explanation) {
  require @notebook.court.can_hear(accusation)
  claim @accusation == some(old @accusation else accusation)
  claim @truth == old @truth and identical(@notebook, old @notebook)

  if @accusation is none { @accusation = accusation }
}

pub fn Trial.report(self) -> Report? {
  claim (result is none) == (@accusation is none)
  claim if result is some(report) {
    report.truth == @truth and some(report.accusation) == @accusation
  }

  claim if result is some(report) {
    match report.outcome {
      :proved =>
        report.accusation == @truth and is_only_fit(@truth, @notebook.court, @notebook.sniffs)
      :lucky =>
        report.accusation == @truth and not is_only_fit(@truth, @notebook.court, @notebook.sniffs)
      :wrong => report.accusation != @truth
    }
  }

  claim if result is some(report) {
    match report.rival {
      some(rival) => rival != @truth and fits(rival, @notebook.court, @notebook.sniffs)
      none => is_only_fit(@truth, @notebook.court, @notebook.sniffs)
    }
  }

  accusation = try @accusation
  rival = @notebook.remaining.first_where(explanation => explanation != @truth)
  outcome: Outcome = if accusation != @truth {
    :wrong
  } else if rival is none {
    :proved
  } else {
    :lucky
  }

  Report { outcome, truth: @truth, accusation, rival }
}

// The harms that must never happen, whatever was sniffed.
pub proof fn no_miscarriage_of_justice(trial: Trial, person: Person) {
  // A culprit is never cleared.
  claim if trial.truth.names(person, :stinker) or trial.truth.names(person, :cologne) {
    trial.notebook.standing(person) != :cleared
  }

  // Nobody is exposed as something that they aren't.
  claim if trial.notebook.standing(person) is :exposed(role) { trial.truth.names(person, role) }
}

// A player who sees that one explanation is left, and names it, is never told that it was luck.
pub proof fn last_explanation_is_proof(trial: Trial) {
  claim if trial.report() is some(report) {
    (report.outcome == :proved) == (trial.notebook.remaining == [report.accusation])
  }
}
