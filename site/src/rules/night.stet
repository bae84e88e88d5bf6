// A night is a line of worries, together with the evidence that it can be cleared.
import ./editions { Edition, latest }
import ./gentle { is_gentle }
import ./line { Line, after_all, is_clear, replayed }
import ./words { Mutter }

const spare_mutters = 1

pub type Night { pub readonly worries: Line, pub readonly solution: List<Mutter> }
  claim not @worries.is_empty() and every worry in @worries { not is_gentle(worry) }
  claim is_clear(replayed(@worries, @solution))

// This is the only way to make a night. Whoever proposes the solution needn't be trusted.
pub fn Night.checked(worries: Line, solution: List<Mutter>) -> Night? {
  claim (result is not none)
    == (not worries.is_empty()
      and (every worry in worries { not is_gentle(worry) })
      and is_clear(replayed(worries, solution)))
  claim if result is some(night) { night.worries == worries and night.solution == solution }

  if not is_a_night(worries, solution) { return none }
  Night { worries, solution }
}

// There's a worry, none is gentle already, and the solution clears them all.
pub fn is_a_night(worries: Line, solution: [Mutter], edition: Edition = latest) -> Bool {
  not worries.is_empty()
    and not worries.any(worry => edition.has(worry))
    and is_clear(after_all(worries, solution, edition: edition), edition: edition)
}

// The number of mutters that earns a deep sleep.
pub fn Night.par(self) -> Int { @solution.size }

pub fn Night.allowed(self) -> Int {
  claim result == @solution.size + 1 and result == @par() + 1

  allowed_for(@par())
}

pub fn allowed_for(par: Int) -> Int { par + spare_mutters }
