// The lines from which a search's goals were out of reach, each with the mutters that were left.
import ./words { Letter, Word }

// These take some 150 MB of a tab's memory, and three searches can run at once. The dealer's effort
// runs out before it can meet so many, and a lower limit could change a date's night.
const most = 75_000

type Room = Int where 1 <= it <= most

// A word is kept as a number, since a browser takes several times the memory for its letters.
pub type DeadEnds { room: Room, ends: Set<(List<Int>, Int)> = Set() }
  claim @ends.size <= @room

pub fn DeadEnds.new(room: Int = most) -> DeadEnds {
  claim every line: List<Word> {
    every left: Int { not result.holds(line, left) }
  }

  DeadEnds { room }
}

pub fn DeadEnds.size(self) -> Int { @ends.size }

pub spec fn DeadEnds.holds(self, line: [Word], left: Int) -> Bool {
  any end in @ends { end.1 == left and end.0 == line.map(word => number(word)) }
}

pub fn DeadEnds.has(self, line: [Word], left: Int) -> Bool {
  claim result == @holds(line, left)

  @ends.has((line.map(word => number_of(word)), left))
}

// When it's full it forgets them all, which only costs time.
pub fn DeadEnds.add(edit self, line: [Word], left: Int) {
  claim every other: List<Word> {
    every count: Int {
      if @holds(other, count) {
        (old self).holds(other, count) or (other == line and count == left)
      }
    }
  }

  prove every other: List<Word> {
    if other.map(word => number(word)) == line.map(word => number(word)) { other == line }
  } by {
    prove every place, word in line { other[place] == word } by {
      numbers_differ(other[place], word)
    }
  }

  if @ends.size == @room { @ends = Set() }
  @ends.add((line.map(word => number_of(word)), left))
}

fn number_of(word: [Letter]) -> Int {
  claim result == number(word)

  var total = 0
  for letter in word { total = total * 26 + (letter - 'A') + 1 }

  total
}

// Words are numbered as a spreadsheet's columns are.
spec fn number(word: [Letter]) -> Int {
  claim result >= 0

  last = word.last() else return 0
  number(word[..word.size - 1]) * 26 + (last - 'A') + 1
}

proof fn numbers_differ(a: [Letter], b: [Letter]) {
  claim if number(a) == number(b) { a == b }

  if not a.is_empty() and not b.is_empty() { numbers_differ(a[..a.size - 1], b[..b.size - 1]) }
}
