// Rules goals out by the order in which their words would have to leave.
//
// Words that are waiting all hear the same mutters. So when one leaves as its goal, that says what
// has become of its letters in the others too. If FEAR leaves as DEER, its E and A are one letter
// for good. And FLU is then DLU, so ELM needs a mutter from D as well as the one from F.
import ./gentle { is_gentle }
import ./proofs/plans { fate, heard, meets }
import ./wishes { can_become }
import ./words { Letter, Mutter, Word, alphabet }

part proofs/orders

// Returns false only if the first few words can't all reach these goals with the mutters that are
// left, in any order.
pub fn has_an_order(line: [Word], goals: [Word], left: Int) -> Bool {
  require goals.size <= line.size
  claim every plan: List<Mutter> {
    if meets(plan, line, goals) and plan.size <= left { result }
  }

  var places: List<Int> = []
  for place, goal in goals {
    // Words that are spelled the same leave together.
    if places.any(other => line[other] == line[place] and goals[other] != goal) { return false }
    if line[place] != goal { places.push(place) }
  }

  proof any_plan_fits_at_first(line, goals, places, left)
  at_first.can_go_on(line, goals, places, left)
}

// What the words that have left so far tell of each letter, from A to Z.
type Trail {
  // Letters that have been joined have the same entry.
  groups: Word,
  // What it was last seen as, or none if a mutter that may have changed it has been counted since.
  last_seen: List<Letter?>,
}
  claim @groups.size == 26 and @last_seen.size == 26

const at_first = Trail { groups: alphabet, last_seen: alphabet.map(letter => some(letter)) }

// Tries each of the words in these places as the next to leave.
fn Trail.can_go_on(self, line: [Word], goals: [Word], places: [Int], left: Int) -> Bool {
  claim if @has_a_way(line, goals, places, left) { result }

  prove every point: Progress {
    if @fits(point, line, goals, places, left) and not places.is_empty() {
      any place in places { @lets_leave(place, line, goals, places, left) }
    }
  } by {
    some_word_leaves_next(self, point, line, goals, places, left)
  }

  for tried, place in places {
    invariant every other in places[..tried] { not @lets_leave(other, line, goals, places, left) }

    (word, goal) = (line[place], goals[place])

    // Letters that have been joined never part, so it's no use trying this word later either.
    if not @keeps_apart(word, goal) { return false }

    moves = @moves(word, goal)
    others = places.filter(other => other != place)
    proof each_move_was_said(self, moves, word, goal)
    if moves.size > left { continue }
    if others.is_empty() { return true }
    if @after(word, goal, moves).can_go_on(line, goals, others, left - moves.size) { return true }
  }

  places.is_empty()
}

fn Trail.keeps_apart(self, word: Word, goal: Word) -> Bool {
  claim every point: Progress {
    if @is_true_at(point) and arrives(point.now, point.rest, word, goal) { result }
  } by {
    joined_letters_never_part(point.now, point.rest, word, goal)
  }

  can_become(word.map(letter => @groups[letter - 'A']), goal)
}

// For the word to leave, each of these letters needs a mutter from it that hasn't been counted yet.
fn Trail.moves(self, word: Word, goal: Word) -> List<Letter> {
  claim @are_moves(result, word, goal)

  var moves: List<Letter> = []
  for i, letter in word {
    seen = @last_seen[letter - 'A'] else continue
    if seen != goal[i] and not moves.has(seen) { moves.push(seen) }
  }

  moves
}

fn Trail.after(self, word: Word, goal: Word, moves: [Letter]) -> Trail {
  claim every point: Progress {
    if @is_true_at(point) and spells(point.now, word, goal) {
      result.is_true_at(point.counting(moves))
    }
  }

  var groups = @groups
  var last_seen =
    @last_seen.map(seen => if seen is some(letter) and moves.has(letter) { none } else { seen })
  for i, letter in word {
    last_seen[letter - 'A'] = goal[i]
    for j in 0..i {
      if goal[i] != goal[j] { continue }
      groups = Mutter { from: groups[letter - 'A'], to: groups[word[j] - 'A'] }.change(groups)
    }
  }

  Trail { groups, last_seen }
}
