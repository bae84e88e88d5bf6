// Rules goals out by the order in which their words would have to leave.
//
// Words that are waiting all hear the same mutters. So when one leaves as its goal, that says what
// has become of its letters in the others too.
import ./plans { meets }
import ./wishes { can_become }
import ./words { Mutter, Word, alphabet }

// Returns false only if the first few words can't all reach these goals, in any order.
pub fn has_an_order(line: [Word], goals: [Word]) -> Bool {
  require goals.size <= line.size
  claim every plan: List<Mutter> {
    if meets(plan, line, goals) { result }
  }

  var places: List<Int> = []
  for place, goal in goals {
    // Words that are spelled the same leave together.
    if places.any(other => line[other] == line[place] and goals[other] != goal) { return false }
    if line[place] != goal { places.push(place) }
  }

  Trail {}.can_go_on(line, goals, places)
}

// What the words that have left so far tell of each letter, from A to Z.
type Trail {
  // Letters that have been joined have the same entry.
  groups: Word = alphabet,
}

// Tries each of the words in these places as the next to leave.
fn Trail.can_go_on(self, line: [Word], goals: [Word], places: [Int]) -> Bool {
  for place in places {
    (word, goal) = (line[place], goals[place])

    // Letters that have been joined never part, so it's no use trying this word later either.
    if not can_become(word.map(letter => @groups[letter - 'A']), goal) { return false }
    others = places.filter(other => other != place)
    if others.is_empty() or @after(word, goal).can_go_on(line, goals, others) { return true }
  }

  places.is_empty()
}

fn Trail.after(self, word: Word, goal: Word) -> Trail {
  var groups = @groups
  for i, letter in word {
    for j in 0..i {
      if goal[i] != goal[j] { continue }
      groups = Mutter { from: groups[letter - 'A'], to: groups[word[j] - 'A'] }.change(groups)
    }
  }

  Trail { groups }
}
