// The gentle list as it has been, for replaying saved dreams. A game always has the latest.
import json { Json }
import ./gentle { is_gentle }
import ./line { Line, after, replayed }
import ./words { Mutter, Word, spell_all }

// Dreams name their edition, so a row never changes once it's out. New words need a new row.
pub table Edition | added: Str {
  first           | ""
  second          | "QUILT BEDS DREAM POEMS BEACH RIVER TOAST"
}

Edition is Json

pub const latest = Edition.all[Edition.all.size - 1]

const added_in: Map<Word, Edition> = Map.of(
  Edition.all.flat_map(edition => spell_all(edition.added).map(word => (word, edition))),
  pair => pair,
)

pub fn Edition.has(self, word: Word) -> Bool {
  // No word ever leaves the list, and the latest edition is all of it.
  claim if result { is_gentle(word) }
  claim if self == latest { result == is_gentle(word) }

  is_gentle(word) and Int(added_in.get(word) else :first) <= Int(self)
}

pub fn Edition.after(self, line: [Word], mutter: Mutter) -> Line {
  claim result.size == line.size
  claim every place, word in line {
    result[place] == if @has(word) { word } else { mutter.change(word) }
  }

  claim if self == latest { result == after(line, mutter) }

  line.map(word => if @has(word) { word } else { mutter.change(word) })
}

pub fn Edition.after_all(self, line: Line, mutters: [Mutter]) -> Line {
  claim result == @replayed(line, mutters)

  var now = line
  for done, mutter in mutters {
    invariant now == @replayed(line, mutters[..done])

    now = @after(now, mutter)
  }

  now
}

pub spec fn Edition.replayed(self, line: Line, mutters: [Mutter]) -> Line {
  claim result.size == line.size
  claim if self == latest { result == replayed(line, mutters) }

  last = mutters.last() else return line
  @after(@replayed(line, mutters[..mutters.size - 1]), last)
}

pub fn Edition.is_clear(self, line: [Word]) -> Bool { line.all(word => @has(word)) }
