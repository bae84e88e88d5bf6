// A night is a line of worries, together with the evidence that it can be cleared.
import ./gentle { is_gentle }
import ./line { Line, after_all, is_clear, replayed }
import ./words { Mutter }

pub const spare_mutters = 1

pub type Night { pub readonly worries: Line, pub readonly solution: List<Mutter> }
  claim not @worries.is_empty() and every worry in @worries { not is_gentle(worry) }
  claim is_clear(replayed(@worries, @solution))

// This is the only way to make a night. Whoever proposes the solution needn't be trusted.
pub fn Night.checked(worries: Line, solution: List<Mutter>) -> Night? {
  claim (result is not none)
    == (not worries.is_empty()
      and (every worry in worries { not is_gentle(worry) })
      and is_clear(replayed(worries, solution)))
  claim if result is some(night) { night.worries == worries and night.solution == solution }

  if worries.is_empty() or worries.any(worry => is_gentle(worry)) { return none }
  if not is_clear(after_all(worries, solution)) { return none }
  Night { worries, solution }
}

// The number of mutters that earns a deep sleep.
pub fn Night.par(self) -> Int { @solution.size }

pub fn Night.allowed(self) -> Int {
  claim result == @solution.size + 1 and result == @par() + 1

  @par() + spare_mutters
}
