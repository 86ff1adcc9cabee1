// The state of the game on the screen, and everything that the player can do to it.
import router
import ./acting
import ./smell { Group, Person }
import ./trial { CaseNumber, Trial, culprits_of }

const sniff_time = 1.5s

pub var number = linked_number() else random_number()
pub var trial = Trial(culprits_of(@number))

// The volunteers who are picked for the next sniff.
pub var booth = Group()

// Whether the judge is still reacting to the last sniff, which lasts until the player moves on.
var is_reacting = false

pub live notebook = @trial.notebook
pub live reaction = if @is_reacting { @notebook.sniffs.last() } else { none }
pub live is_sniffing = sniff.running
pub live can_fill_booth = @trial.sniffs_left() > 0 and not @is_sniffing
pub live can_sniff = @can_fill_booth and not @booth.is_empty()

pub live act = if @is_sniffing {
  acting.inhaling
} else if @reaction is some(latest) {
  acting.reacting_to(latest.verdict, @notebook.sniffs)
} else {
  acting.between_sniffs(@notebook.sniffs)
}

// A group stays on the stage to hear its verdict.
pub live on_stage = @reaction?.group else @booth

fn linked_number() -> CaseNumber? { CaseNumber.of(try (try router.query("case")).to_int()) }

fn random_number() -> CaseNumber { 1 + Random.below(99_999) }

pub fn fill_booth(group: Group) {
  if not @can_fill_booth { return }
  @booth = group
  @is_reacting = false
}

pub fn toggle(person: Person) {
  var group = copy @booth
  group.toggle(person)
  fill_booth(group)
}

pub action sniff() {
  skip if running

  if @booth.is_empty() { return }
  await sleep(sniff_time)
  @is_reacting = @trial.sniff(@booth)
  @booth = Group()
}
