// A part of the remaining explanations, as the page shows it.

// Rounds to the nearest percent, except that only "none" is 0 and only "all" is 100.
pub fn percent(part: Size, whole: Size) -> Int {
  require part <= whole
  claim (result == 0) == (part == 0)
  claim (result == 100) == (part == whole and part > 0)
  claim 0 <= result <= 100

  // It's within half a percent, unless that would round it to 0 or 100.
  claim result == 1 or result * whole - part * 100 <= whole / 2
  claim result == 99 or part * 100 - result * whole <= whole / 2

  if part == 0 { return 0 }
  if part == whole { return 100 }
  ((Int(part) * 100 + whole / 2) / whole).clamp(1, 99)
}

expect percent(342, 3420) == 10
expect percent(2, 3) == 67
expect percent(1, 3420) == 1
expect percent(3419, 3420) == 99
