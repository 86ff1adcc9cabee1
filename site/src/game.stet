// The state of the game on the screen, and everything that the player can do to it.
import ./case_file { Mark, Move }
import ./charge { Charge, Seat }
import ./clerk
import ./docket
import ./notebook { Sniff }
import ./saving
import ./smell { Explanation, Group, Person }
import ./sound

const sniff_time = 1.5s

// What picking a volunteer does.
pub table Mode | label: Str {
  testing      | "Test a group"
  accusing     | "Name the culprits"
}

// The volunteers who are picked for the next sniff.
pub var booth = Group()
pub var charge = Charge()
var chosen_mode = Mode.testing

// The group that was just sent in. The judge reacts to it until the player moves on.
var sent_in: Group? = none

// The trial is private, so the views learn what the sniffs imply only from `notebook`. That's none
// while the player has to do the deducing, and then the case never counts as solved.
live trial = docket.file.replay()
pub live notebook = @trial.full_notebook()
pub live sniffs = @trial.notebook.sniffs
pub live sniffs_left = @trial.sniffs_left()
pub live report = @trial.report()
pub live is_nose_spent = @sniffs_left == 0
pub live is_solved = @notebook?.is_solved() else false
pub live mode: Mode = if @is_nose_spent { :accusing } else { @chosen_mode }
pub live is_sniffing = sniff.running
pub live is_locked = @is_sniffing or @report is not none
pub live can_fill_booth = not @is_locked and not @is_nose_spent
pub live can_sniff = @can_fill_booth and @mode == :testing and not @booth.is_empty()

pub live can_ask_clerk = @can_fill_booth and not @is_solved and docket.file.can_take_hint()

// The last sniff may be another tab's, and then its verdict isn't this group's to hear.
live last_sniff = @sniffs.last()

pub live reaction = if @report is none and @last_sniff?.group == @sent_in {
  @last_sniff
} else {
  none
}

// The accusation that the player is weighing or has made.
pub live theory =
  @report?.accusation else (if @mode == :accusing { @charge.explanation() } else { none })

// Nothing that was half done in one case carries over to another.
task start_afresh {
  restart on docket.case

  sniff.stop()
  @booth = Group()
  @charge = Charge()
  @chosen_mode = :testing
  @sent_in = none
}

pub fn switch_to(mode: Mode) {
  if @is_locked { return }
  @chosen_mode = mode
  @sent_in = none
}

pub fn pick(person: Person) {
  if @is_locked { return }
  @sent_in = none
  match @mode {
    :testing => @booth.toggle(person)
    :accusing => @charge.toggle(person)
  }
}

pub fn fill_booth(group: Group) {
  if not @can_fill_booth { return }
  switch_to(:testing)
  @booth = group
}

pub fn ask_clerk() {
  if not @can_ask_clerk { return }
  group = clerk.suggestion(@notebook else return) else return
  record(:hint)
  fill_booth(group)
}

pub action sniff() {
  skip if running

  if @booth.is_empty() { return }
  sound.play_sniff()
  await sleep(sniff_time)
  record(:sniff(@booth))
  @sent_in = @booth
  if @reaction is some(latest) { sound.play_verdict(latest.verdict) }
  @booth = Group()
  if @is_solved { @chosen_mode = :accusing }
}

pub fn toggle_mark(mark: Mark) { record(:mark(mark, not docket.file.marks.has(mark))) }

pub fn open_seat(seat: Seat) { @charge.open_seat = seat }

pub fn adopt(explanation: Explanation) {
  if @is_locked { return }
  switch_to(:accusing)
  @charge = Charge.of(explanation)
}

pub fn is_open_with(seen: [Sniff]) -> Bool { @report is none and @sniffs == seen }

pub fn accuse(accusation: Explanation) {
  record(:accuse(accusation))
  if @report is some(report) { sound.play_outcome(report.outcome) }
}

fn record(move: Move) { saving.record(docket.case, move) }
