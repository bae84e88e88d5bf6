// The nights that have been cleared, in the form that's saved.
import json { Json }
import ./dream { Dream }
import ./game { Game }
import ./line { Line }
import ./night { Night }
import ./words { Mutter }

// An entry holds what was muttered, and not what came of it. Its dream is earned all over again
// whenever it's read, so a damaged entry can't make one that breaks the rules.
pub data Entry { worries: Line, solution: List<Mutter>, mutters: List<Mutter> }
Entry is Json

// The newest entry is last.
pub data Diary { entries: List<Entry> = [] }
Diary is Json

pub fn Entry.of(game: Game) -> Entry {
  Entry { worries: game.night.worries, solution: game.night.solution, mutters: game.mutters }
}

fn Entry.dream(self) -> Dream? {
  var game = Game(try Night.checked(@worries, @solution))
  for mutter in @mutters {
    if not game.mutter(mutter) { return none }
  }

  Dream.earned_by(game)
}

pub fn Diary.dreams(self) -> List<Dream> { @entries.filter_map(entry => entry.dream()) }

// A dream that comes again is kept once, with the fewest mutters that it has taken.
pub fn Diary.record(edit self, entry: Entry) {
  figments = entry.dream()?.figments
  for edit kept in @entries {
    if kept.worries == entry.worries and kept.dream()?.figments == figments {
      if entry.mutters.size < kept.mutters.size { kept = entry }
      return
    }
  }

  @entries.push(entry)
}
