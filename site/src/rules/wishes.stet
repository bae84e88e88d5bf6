// The gentle words that a waiting word could still become.
import ./gentle { is_gentle }
import ./words { Letter, Mutter, Word }

// `changes` is the number of different letters that would have to become others.
pub data Wish { word: Word, changes: Int }

// Letters that are the same always change together, so MESS can become HILL but never NEST.
pub fn can_become(word: [Letter], goal: [Letter]) -> Bool {
  claim result
    == (word.size == goal.size and every i in 0..word.size {
      every j in 0..i {
        if word[i] == word[j] { goal[i] == goal[j] }
      }
    })

  if word.size != goal.size { return false }
  for i in 0..word.size {
    for j in 0..i {
      if word[i] == word[j] and goal[i] != goal[j] { return false }
    }
  }

  true
}

// A goal that has been ruled out isn't spelled now, and no mutter can bring it back. So the page
// never gives up on a word too soon.
pub proof fn stays_ruled_out(word: Word, goal: Word, mutter: Mutter) {
  require not can_become(word, goal)
  claim word != goal
  claim not can_become(mutter.change(word), goal)
}

// The nearest come first, and those that are as near as each other are in alphabetical order.
pub fn of(word: [Letter]) -> List<Wish> {
  // They're just the gentle words that haven't been ruled out.
  claim every wish in result { is_gentle(wish.word) and can_become(word, wish.word) }
  claim every goal: Word {
    if is_gentle(goal) and can_become(word, goal) {
      any wish in result { wish.word == goal }
    }
  }

  gentle
    .words_where(goal => can_become(word, goal))
    .map(goal => Wish { word: goal, changes: count_changes(word, goal) })
    .sorted_by(wish => (wish.changes, wish.word[..]))
}

fn count_changes(word: [Letter], goal: [Letter]) -> Int {
  var changed = Set<Letter>()
  for i, letter in word {
    if letter != goal[i] { changed.add(letter) }
  }

  changed.size
}
