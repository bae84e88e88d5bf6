// The gentle list as it has been, for replaying saved dreams. A game always has the latest.
import json { Json }
import ./gentle { is_gentle }
import ./line { Line, replayed }
import ./words { Mutter, Word, spell_all }

// Dreams name their edition, so a row never changes once it's out. New words need a new row.
pub table Edition | added: Str {
  first           | ""
  second          | "QUILT BEDS DREAM POEMS BEACH RIVER TOAST"
}

Edition is Json

pub const latest = Edition.all[Edition.all.size - 1]

const added_in: Map<Word, Edition> = Map.of(
  Edition.all.flat_map(edition => spell_all(edition.added).map(word => (word, edition))),
  pair => pair,
)

pub fn Edition.has(self, word: Word) -> Bool {
  // No word ever leaves the list, and the latest edition is all of it.
  claim if result { is_gentle(word) }
  claim if self == latest { result == is_gentle(word) }

  is_gentle(word) and (self == latest or Int(added_in.get(word) else :first) <= Int(self))
}

// What a saved dream's mutters made of its line. This spells a mutter out again, and mustn't call
// line.stet's `after`, so that a change to the rules of play can't change it too.
pub spec fn Edition.replayed(self, line: Line, mutters: [Mutter]) -> Line {
  claim result.size == line.size
  claim if self == latest { result == replayed(line, mutters) }

  last = mutters.last() else return line
  earlier = @replayed(line, mutters[..mutters.size - 1])
  earlier.map(word => if @has(word) { word } else { last.change(word) })
}
