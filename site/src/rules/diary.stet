// What's written down for a win, and how wins are gathered into dreams. The journal does the
// saving.
import json { Json }
import ./dream { Dream }
import ./editions { Edition }
import ./game { Game, can_be_said }
import ./line { Line, after, is_clear }
import ./night { allowed_for, is_a_night }
import ./words { Mutter }

// An entry holds what was muttered, and not what came of it. Its dream is earned all over again
// whenever it's read, so a damaged entry can't make one that breaks the rules.
pub data Entry {
  worries: Line,
  solution: List<Mutter>,
  mutters: List<Mutter>,
  // The gentle list that it was earned under. Entries didn't name one while there was only the
  // first.
  edition: Edition = :first,
}

Entry is Json

// The wins, with the newest last. Earlier versions of the page saved a whole Diary, so one can
// still be read. Now it's only gathered from the saved entries, and is never saved itself.
pub data Diary { entries: List<Entry> = [] }
Diary is Json

// JSON's reader skips a name that it doesn't know, so a damaged "entries" would pass for no
// entries.
pub fn Diary.read(text: Str) -> Diary? {
  if text.contains(`"entries"`) { json.try_decode<Diary>(text) } else { none }
}

pub fn Entry.of(game: Game) -> Entry {
  // What's written down gives back the very dream that was earned.
  claim result.dream() == Dream.earned_by(game)

  Entry {
    worries: game.night.worries,
    solution: game.night.solution,
    mutters: game.mutters,
    edition: editions.latest,
  }
}

spec fn Entry.tells_of(self, game: Game) -> Bool {
  @edition == editions.latest
    and @worries == game.night.worries
    and @solution == game.night.solution
    and @mutters == game.mutters
}

spec fn Entry.line_after(self, turns: Int) -> Line {
  @edition.replayed(@worries, @mutters[..turns.clamp(0, @mutters.size)])
}

// It tells of a night that could be played, and was cleared, while its edition was the latest.
//
// This and the claims of `dream` spell out the rules that dreams were saved under, and must stay
// apart from the rules of play. If a change to those breaks the proof, it would change saved
// dreams, so make it a rule of a new edition.
spec fn Entry.is_a_win(self) -> Bool {
  not @worries.is_empty()
    and (every worry in @worries { not @edition.has(worry) })
    and (every word in @edition.replayed(@worries, @solution) { @edition.has(word) })
    and @mutters.size <= @solution.size + 1
    and (every turn in 0..@mutters.size { @line_after(turn + 1) != @line_after(turn) })
    and every word in @edition.replayed(@worries, @mutters) { @edition.has(word) }
}

// It's replayed by the same rules as a game, but not in a Game, which only knows the latest
// edition.
fn Entry.dream(self) -> Dream? {
  // Words that were added later neither hide a dream nor change it.
  claim (result is not none) == @is_a_win()
  claim if result is some(dream) {
    dream.figments.map(figment => figment.worry) == @worries
      and dream.figments.map(figment => figment.word) == @edition.replayed(@worries, @mutters)
      and dream.is_deep == (@mutters.size <= @solution.size)
  }

  claim every played: Game {
    if @tells_of(played) { result == Dream.earned_by(played) }
  }

  if not is_a_night(@worries, @solution, edition: @edition) { return none }

  par = @solution.size
  var now = @worries
  for turn, mutter in @mutters {
    invariant now == @line_after(turn)

    if not can_be_said(mutter, now, allowed_for(par) - turn, edition: @edition) { return none }
    now = after(now, mutter, edition: @edition)

    // The rules of play and the spec agree on this turn.
    prove now == @line_after(turn + 1) and now != @line_after(turn)
  }

  if not is_clear(now, edition: @edition) { return none }
  Dream.of(@worries, now, @mutters.size, par)
}

pub fn Diary.dreams(self) -> List<Dream> {
  claim every entry in @entries {
    if entry.dream() is some(dream) { result.has(dream) }
  }

  claim every dream in result {
    any entry in @entries { entry.dream() == dream }
  }

  @entries.filter_map(entry => entry.dream())
}

pub fn Diary.has_damage(self) -> Bool {
  claim result == any entry in @entries { not entry.is_a_win() }

  // Unless it says so, no entry is missing from the dreams.
  claim result or every entry in @entries { entry.dream() is some(dream) and @dreams().has(dream) }

  @entries.any(entry => entry.dream() is none)
}

spec fn is_same_dream(a: Entry, b: Entry) -> Bool {
  a.worries == b.worries and a.dream()?.figments == b.dream()?.figments
}

spec fn is_as_good(entry: Entry, other: Entry) -> Bool {
  is_same_dream(entry, other)
    and if other.dream()?.is_deep == true { entry.dream()?.is_deep == true }
}

// The best comes first. Fewer mutters needn't mean a deeper sleep, since an entry that was saved
// under another gentle list may have another par.
fn Entry.rank(self) -> (Bool, Int) { (@dream()?.is_deep != true, @mutters.size) }

// A dream that comes again is kept once, at its best.
pub fn Diary.gather(edit self, entry: Entry) {
  // No dream is lost or moved, and a deep one never turns light.
  claim every place, before in old @entries {
    place < @entries.size and is_as_good(@entries[place], before)
  }

  // The new dream is there too, and is deep if it was earned so.
  claim any kept in @entries { is_as_good(kept, entry) }

  // An entry for any other dream is untouched, and one is added only if the dream is new.
  claim every place, before in old @entries {
    if not is_same_dream(before, entry) { @entries[place] == before }
  }

  claim if any before in old @entries { is_same_dream(before, entry) } {
    @entries.size == old @entries.size
  } else {
    @entries == old @entries + [entry]
  }

  // Nothing is made up, so a dream is only deep if it was earned so.
  claim every kept in @entries { kept == entry or (old @entries).has(kept) }

  figments = entry.dream()?.figments
  for edit kept in @entries {
    if kept.worries == entry.worries and kept.dream()?.figments == figments {
      if entry.rank() < kept.rank() { kept = entry }
      return
    }
  }

  @entries.push(entry)
}

pub fn Diary.including(self, entries: [Entry]) -> Diary {
  // Every dream that was here is still in its place, and every new one is here, each at its best.
  claim every place, before in @entries {
    place < result.entries.size and is_as_good(result.entries[place], before)
  }

  claim every entry in entries {
    any kept in result.entries { is_as_good(kept, entry) }
  }

  claim every kept in result.entries { @entries.has(kept) or entries.has(kept) }

  // Gathering the entries neither hides damage nor makes it up.
  claim result.has_damage() == (@has_damage() or any entry in entries { not entry.is_a_win() })

  var diary = copy self
  for entry in entries { diary.gather(entry) }
  diary
}
