// The line at the foot of the bed, and what a mutter does to all of it at once.
//
// A game is played with the latest edition of the gentle list, which has every gentle word. Only
// replaying a saved dream passes another.
import ./editions { Edition, latest }
import ./gentle { is_gentle }
import ./words { Letter, Mutter, Word }

// A worry that has wandered off keeps its place, as the gentle word that it became. So there's no
// flag that could disagree with the spelling: a word is waiting exactly if it isn't gentle.
pub type Line = List<Word>

pub fn after(line: [Word], mutter: Mutter, edition: Edition = latest) -> Line {
  claim result.size == line.size

  // Every matching letter in every waiting word changes, and no other letter does.
  claim every place, word in line {
    if not edition.has(word) {
      result[place].size == word.size and every i, letter in word {
        result[place][i] == if letter == mutter.from { mutter.to } else { letter }
      }
    }
  }

  // A word that has left is out of earshot.
  claim every place, word in line {
    if edition.has(word) { result[place] == word }
  }

  line.map(word => if edition.has(word) { word } else { mutter.change(word) })
}

pub fn after_all(line: Line, mutters: [Mutter], edition: Edition = latest) -> Line {
  claim result == edition.replayed(line, mutters)
  claim if edition == latest { result == replayed(line, mutters) }

  var now = line
  for done, mutter in mutters {
    invariant now == edition.replayed(line, mutters[..done])

    now = after(now, mutter, edition: edition)
  }

  now
}

pub spec fn replayed(line: Line, mutters: [Mutter]) -> Line {
  claim result.size == line.size

  last = mutters.last() else return line
  after(replayed(line, mutters[..mutters.size - 1]), last)
}

// No fewer mutters than this can clear the line, whichever they are.
pub spec fn needs_at_least(line: Line, count: Int) -> Bool {
  every plan: List<Mutter> {
    if is_clear(replayed(line, plan)) { plan.size >= count }
  }
}

pub fn waiting(line: [Word]) -> List<Word> {
  claim every word in line { result.has(word) != is_gentle(word) }

  // Nobody joins the line, and those who are still in it keep their order.
  claim every word in result { line.has(word) and not is_gentle(word) }
  claim result == line.filter(word => not is_gentle(word))

  line.filter(word => not is_gentle(word))
}

pub fn is_clear(line: [Word], edition: Edition = latest) -> Bool {
  claim result == every word in line { edition.has(word) }

  line.all(word => edition.has(word))
}

// Whether any waiting word has this letter.
pub fn has_letter(line: [Word], letter: Letter, edition: Edition = latest) -> Bool {
  line.any(word => word.has(letter) and not edition.has(word))
}

pub fn would_change(line: [Word], mutter: Mutter, edition: Edition = latest) -> Bool {
  claim result == (after(line, mutter, edition: edition) != line)

  mutter.from != mutter.to and has_letter(line, mutter.from, edition: edition)
}

// The words that are gentle in `later`, and were still waiting in `earlier`.
pub fn leavers(earlier: [Word], later: [Word]) -> List<Word> {
  require earlier.size == later.size
  claim result
    == range_list(0, later.size)
      .filter(place => is_gentle(later[place]) and not is_gentle(earlier[place]))
      .map(place => later[place])

  var found: List<Word> = []
  for place, word in later {
    if is_gentle(word) and not is_gentle(earlier[place]) { found.push(word) }
  }

  found
}
