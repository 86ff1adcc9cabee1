// The cases as one tab has them: those in storage, along with its own moves that aren't there yet.
import ./archive { Archive }
import ./case_file { CaseFile, Move, carries_on }
import ./trial { Case }

pub type Shelf {
  pub readonly archive: Archive,
  // For each case that has unsaved moves, the file that the first of them was made in.
  origins: Map<Case, CaseFile>,
}
  claim every case, origin in @origins {
    @archive.has(case) and carries_on(origin, @archive.file(case))
  }

pub fn Shelf.new(saved: Archive) -> Shelf {
  claim result.archive == saved and result.origins.is_empty()

  Shelf { archive: saved, origins: Map() }
}

// The move counts as unsaved until `take_in` finds it in storage.
pub fn Shelf.play(edit self, case: Case, move: Move) {
  claim @archive.file(case) == (old @archive).file(case).after(move)
  claim every other: Case {
    other == case or @archive.file(other) == (old @archive).file(other)
  }

  claim @origins.get(case) == some((old @origins).get(case) else (old @archive).file(case))
  claim every other: Case {
    other == case or @origins.get(other) == (old @origins).get(other)
  }

  if not @origins.has(case) { @origins[case] = @archive.file(case) }
  @archive.update(case, move)
}

// Takes in what storage holds now. Where another tab has saved a move in a case that has unsaved
// moves here, the saved file stands. Returns the cases whose unsaved moves were dropped for that.
pub fn Shelf.take_in(edit self, saved: Archive) -> List<Case> {
  // A case keeps its unsaved moves unless storage has some other file than they were made in.
  claim every case: Case {
    if (old @origins).get(case) is some(origin)
        and (not saved.has(case) or saved.file(case) == origin) {
      @archive.has(case) and @archive.file(case) == (old @archive).file(case)
    } else {
      @archive.has(case) == saved.has(case) and @archive.file(case) == saved.file(case)
    }
  }

  // No saved case is lost, nor any sniff, hint or accusation in one.
  claim every case: Case {
    if saved.has(case) {
      @archive.has(case) and carries_on(saved.file(case), @archive.file(case))
    }
  }

  // The player hears of a case exactly when its unsaved moves are gone.
  claim every case: Case {
    result.has(case)
      == ((old @origins).has(case) and @archive.file(case) != (old @archive).file(case))
  }

  // A case goes on counting as unsaved for as long as it differs from storage.
  claim every case: Case {
    @origins.get(case)
      == if @archive.has(case) == saved.has(case) and @archive.file(case) == saved.file(case) {
        none
      } else {
        (old @origins).get(case)
      }
  }

  var kept = Map<Case, CaseFile>(), dropped = List<Case>()
  for case, origin in @origins {
    invariant every it: Case {
      if @origins.get(it) is some(first)
          and not _rest.has(it)
          and not (saved.has(it) and saved.file(it) == @archive.file(it)) {
        dropped.has(it) == (saved.has(it) and saved.file(it) != first)
          and kept.get(it) == if dropped.has(it) { none } else { some(first) }
      } else {
        not dropped.has(it) and not kept.has(it)
      }
    }

    if saved.has(case) and saved.file(case) == @archive.file(case) { continue }
    if saved.has(case) and saved.file(case) != origin {
      dropped.push(case)
    } else {
      kept[case] = origin
    }
  }

  @archive = saved.with_files_of(@archive, kept.keys())
  @origins = kept
  dropped
}
