// One attempt at a night.
import ./editions { Edition, latest }
import ./gentle { is_gentle }
import ./line { Line, after, after_all, is_clear, replayed, would_change }
import ./night { Night }
import ./words { Mutter }

pub type Stage = muttering | cleared | out_of_mutters

pub type Game {
  pub readonly night: Night,
  pub readonly mutters: List<Mutter>,
  pub readonly line: Line,
}
  // Nothing but the player's mutters changes the line, and there are never too many of them.
  claim @line == replayed(@night.worries, @mutters)
  claim @mutters.size <= @night.allowed()
  // Each of them changed something, so they would all be heard if they were said again.
  claim every turn, mutter in @mutters {
    would_change(replayed(@night.worries, @mutters[..turn]), mutter)
  }

pub fn Game.new(night: Night) -> Game {
  claim result.night == night and result.mutters.is_empty() and result.line == night.worries

  Game { night, mutters: [], line: night.worries }
}

pub fn Game.mutters_left(self) -> Int {
  claim result >= 0 and @mutters.size + result == @night.allowed()

  @night.allowed() - @mutters.size
}

pub fn Game.stage(self) -> Stage {
  // The player wins when the room is empty, even on the last mutter, and at no other time.
  claim (result == :cleared) == every word in @line { is_gentle(word) }

  // The night is lost just when every mutter has been spent and a worry is still waiting.
  claim (result == :out_of_mutters)
    == (@mutters.size == @night.allowed() and any word in @line { not is_gentle(word) })

  if is_clear(@line) { return :cleared }
  if @mutters_left() == 0 { :out_of_mutters } else { :muttering }
}

// Returns false, and spends nothing, if the mutter would change nothing or there are none left.
pub fn Game.mutter(edit self, mutter: Mutter) -> Bool {
  claim result == (old @mutters.size < @night.allowed() and would_change(old @line, mutter))
  claim @night == old @night
  claim if result {
    @line == after(old @line, mutter) and @mutters == old @mutters + [mutter]
  }

  claim if not result { identical(self, old self) }

  // A mutter is never spent on nothing, and never brings back a worry that has left.
  claim if result { @line != old @line }
  claim every place, word in old @line {
    if is_gentle(word) { @line[place] == word }
  }

  if not can_be_said(mutter, @line, @mutters_left()) { return false }
  @line = after(@line, mutter)
  @mutters.push(mutter)
  true
}

pub fn can_be_said(mutter: Mutter, line: Line, left: Int, edition: Edition = latest) -> Bool {
  left > 0 and would_change(line, mutter, edition: edition)
}

pub fn Game.take_back(edit self) {
  claim @night == old @night
  claim @mutters == (old @mutters)[..max(0, old @mutters.size - 1)]

  _ = @mutters.pop()
  @line = after_all(@night.worries, @mutters)
}
