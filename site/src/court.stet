// The state of the game on the screen, and everything that the player can do to it.
import router
import ./charge { Charge, Seat }
import ./clerk
import ./smell { Explanation, Group, Person }
import ./trial { CaseNumber, Trial, culprits_of }

const sniff_time = 1.5s
const hint_limit = 3

// What picking a volunteer does.
pub table Mode | label: Str {
  testing      | "Test a group"
  accusing     | "Name the culprits"
}

pub var number = linked_number() else random_number()
pub var trial = Trial(culprits_of(@number))

// The volunteers who are picked for the next sniff.
pub var booth = Group()
pub var charge = Charge()
var chosen_mode = Mode.testing

// The positions of the sniffs that the clerk has advised on. To hear the same advice again is free.
pub var advised: List<Int> = []

// Whether the judge is still reacting to the last sniff, which lasts until the player moves on.
var is_reacting = false

pub live notebook = @trial.notebook
pub live report = @trial.report()
pub live is_nose_spent = @trial.sniffs_left() == 0
pub live mode: Mode = if @is_nose_spent { :accusing } else { @chosen_mode }
pub live reaction = if @is_reacting { @notebook.sniffs.last() } else { none }
pub live is_sniffing = sniff.running
pub live is_locked = @is_sniffing or @report is not none
pub live can_fill_booth = not @is_locked and not @is_nose_spent
pub live can_sniff = @can_fill_booth and @mode == :testing and not @booth.is_empty()
pub live hints_left = hint_limit - @advised.size
live is_advised = @advised.has(@notebook.sniffs.size)

pub live can_ask_clerk =
  @can_fill_booth and @notebook.remaining.size > 1 and (@is_advised or @hints_left > 0)

// The accusation that the player is weighing or has made.
pub live theory =
  @report?.accusation else (if @mode == :accusing { @charge.explanation() } else { none })

fn linked_number() -> CaseNumber? { CaseNumber.of(try (try router.query("case")).to_int()) }

fn random_number() -> CaseNumber { 1 + Random.below(99_999) }

pub fn switch_to(mode: Mode) {
  if @is_locked { return }
  @chosen_mode = mode
  @is_reacting = false
}

pub fn pick(person: Person) {
  if @is_locked { return }
  @is_reacting = false
  match @mode {
    :testing => @booth.toggle(person)
    :accusing => @charge.toggle(person)
  }
}

pub fn fill_booth(group: Group) {
  if not @can_fill_booth { return }
  switch_to(:testing)
  @booth = group
}

pub fn ask_clerk() {
  if not @can_ask_clerk { return }
  group = clerk.suggestion(@notebook) else return
  if not @is_advised { @advised.push(@notebook.sniffs.size) }
  fill_booth(group)
}

pub action sniff() {
  skip if running

  if @booth.is_empty() { return }
  await sleep(sniff_time)
  @is_reacting = @trial.sniff(@booth)
  @booth = Group()
  if @trial.notebook.remaining.size == 1 { @chosen_mode = :accusing }
}

pub fn open_seat(seat: Seat) { @charge.open_seat = seat }

pub fn adopt(explanation: Explanation) {
  if @is_locked { return }
  switch_to(:accusing)
  @charge = Charge.of(explanation)
}

pub fn accuse(accusation: Explanation) {
  @trial.accuse(accusation)
  @is_reacting = false
}

pub fn start_next_case() {
  @number = random_number()
  @trial = Trial(culprits_of(@number))
  @booth = Group()
  @charge = Charge()
  @advised = []
  @chosen_mode = :testing
}
