// A second opinion on whether a line can be cleared. It's written from the rules, and shares only
// the gentle list with the solver, so keep it that way.
//
// It tries every gentle goal for each word, and then every mutter, with two shortcuts. Matching
// letters never part. And a letter that has to go needs a mutter from it, while a letter that has
// to come needs a mutter to it.
import ./gentle { is_gentle }
import ./words { Letter, Word, alphabet }

// A word that has a pin in its place has to end as that.
pub fn can_clear(line: [Word], left: Int, pins: Map<Int, Word> = Map()) -> Bool {
  var needs = Needs {}
  for place, pin in pins { needs = needs.adding(line[place], pin) }
  has_goals(line, pins, [], needs, left)
}

pub fn fewest(line: [Word], limit: Int, pins: Map<Int, Word> = Map()) -> Int? {
  List.filled_by(limit + 1, count => count).first_where(count => can_clear(line, count, pins: pins))
}

// Each has a bit for each letter.
data Needs { going: u32 = 0, coming: u32 = 0 }

fn bit(letter: Letter) -> u32 { u32(1) << (letter - 'A') }

fn Needs.adding(self, word: [Letter], goal: [Letter]) -> Needs {
  var going = @going, coming = @coming
  for i, letter in word {
    if letter == goal[i] { continue }
    going |= bit(letter)
    coming |= bit(goal[i])
  }

  Needs { going, coming }
}

fn Needs.fit(self, left: Int) -> Bool {
  @going.count_ones() <= left and @coming.count_ones() <= left
}

fn must_part(word: [Letter], goal: [Letter]) -> Bool {
  for i, letter in word {
    if word.find(letter) is some(first) and goal[first] != goal[i] { return true }
  }

  false
}

fn has_goals(
  line: [Word],
  pins: Map<Int, Word>,
  goals: List<Word>,
  needs: Needs,
  left: Int,
) -> Bool {
  word = line.get(goals.size) else return can_reach(line, goals, left)
  gentle.all.any(entry => {
    if entry.word.size != word.size { return false }
    if pins.get(goals.size) is some(pin) and pin != entry.word { return false }
    more = needs.adding(word, entry.word)
    more.fit(left)
      and not must_part(word, entry.word)
      and has_goals(line, pins, goals + [entry.word], more, left)
  })
}

fn can_reach(line: [Word], goals: [Word], left: Int) -> Bool {
  if line == goals { return true }
  var needs = Needs {}
  for place, word in line {
    if must_part(word, goals[place]) { return false }
    needs = needs.adding(word, goals[place])
  }

  if not needs.fit(left) { return false }

  for from in alphabet {
    if (needs.going & ~bit(from)).count_ones() >= left { continue }
    for to in alphabet {
      if (needs.coming & ~bit(to)).count_ones() >= left { continue }
      next = line.map(word => {
        if is_gentle(word) {
          word
        } else {
          word.map(letter => if letter == from { to } else { letter })
        }
      })

      if next != line and can_reach(next, goals, left - 1) { return true }
    }
  }

  false
}
