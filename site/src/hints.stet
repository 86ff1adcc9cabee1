// When the clerk may be asked, and when the case is charged for it.
part of case_file

const hint_limit = 3

pub fn CaseFile.hints_left(self) -> Int {
  claim result == max(3 - @advised.size, 0)

  max(hint_limit - @advised.size, 0)
}

// Whether an explanation was still left after the first `done` groups.
spec fn CaseFile.left_after(self, done: Int, explanation: Explanation) -> Bool {
  truth = culprits_of(@case())
  @court.can_hear(explanation) and every people in taken(@court, @groups[..done]) {
    explanation.verdict_on(Group.of(people)) == truth.verdict_on(Group.of(people))
  }
}

// Whether a hint has been charged for just the explanations that are left now.
spec fn CaseFile.has_paid(self) -> Bool {
  any done in @advised {
    0 <= done <= @groups.size
      and every it: Explanation { @left_after(done, it) == @left_after(@groups.size, it) }
  }
}

fn CaseFile.remaining_after(self, done: Int) -> Set<Explanation> {
  require 0 <= done <= @groups.size
  claim every it: Explanation { result.has(it) == @left_after(done, it) }

  Set.of(CaseFile { ..self, groups: @groups[..done] }.replay().notebook.remaining)
}

// A file that was written by hand may give any position for a hint.
fn CaseFile.is_hint_free(self) -> Bool {
  claim result == @has_paid()

  @advised.any(
    done => 0 <= done <= @groups.size and @remaining_after(done) == @remaining_after(@groups.size)
  )
}

// To ask again is free until a sniff rules something out.
pub fn CaseFile.can_take_hint(self) -> Bool {
  claim result == (@court != :night and @accusation is none and (@has_paid() or @advised.size < 3))

  @court.is_aided and @accusation is none and (@hints_left() > 0 or @is_hint_free())
}

fn CaseFile.take_hint(edit self) {
  spec is_charged = old @court != :night
    and old @accusation is none
    and old @advised.size < 3
    and not (old self).has_paid()
  claim identical(self, CaseFile { ..old self, advised: @advised })
  claim @advised == if is_charged { old @advised + [@groups.size] } else { old @advised }

  if @can_take_hint() and not @is_hint_free() { @advised.push(@groups.size) }
}
