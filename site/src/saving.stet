// Keeps this tab's cases and the browser's storage in step, and tells the player when it can't.
// shelf.stet has the rule for whose moves stand when two tabs disagree.
import storage
import widgets/toasts
import ./archive { Archive }
import ./case_file { Move }
import ./phrases { case_name }
import ./salvage { read_archive }
import ./shelf { Shelf }
import ./trial { Case }

const storage_key = "deodorant-judge.cases"

// A slot whose save has failed stops hearing other tabs, so the one that listens never saves.
live reader =
  storage.slot(storage_key, Archive(), from_text: read_archive, on.outside_change: catch_up())

live writer = storage.slot(storage_key, Archive(), from_text: read_archive, shows_notice: false)

var shelf = Shelf(@reader.value)

// Every case as this tab has it, with any moves that it couldn't save.
pub live archive = @shelf.archive

// A slot's own notice stays away once it's dismissed, however many more moves go unsaved.
pub var is_warning_of_failed_save = false

// Makes a move and saves it, along with any earlier ones that couldn't be saved.
pub fn record(case: Case, move: Move) {
  // The move is made in the newest saved file, so that one from another tab isn't lost.
  catch_up()
  @shelf.play(case, move)
  @writer.set(@archive)
  @is_warning_of_failed_save = @writer.has_failed

  // The shelf counts a move as unsaved until it finds it in storage, and the reader hears nothing
  // of a save that changes no text, such as a free hint's. Without this second look, another tab's
  // next move in the case would be said to have dropped that one.
  catch_up()
}

// Takes in what storage holds now, even if this tab was frozen and didn't hear of it. That drops
// this tab's unsaved moves in any case where another tab has saved one.
pub fn catch_up() {
  @reader.read_again()
  dropped = @shelf.take_in(@reader.value)
  if not dropped.is_empty() { warn_of_dropped_moves(dropped) }
}

fn warn_of_dropped_moves(cases: [Case]) {
  names = cases.map(case_name).join(" and in ")
  toasts.show(
    "Another tab has moved in {names}, so the moves that this tab couldn't save there were dropped.",
    kind: :warning,
    duration: 0s,
  )
}

pub fn dismiss_failed_save_warning() { @is_warning_of_failed_save = false }
