// A quick lower bound on the mutters that it takes to turn some words into others.
//
// If a letter is to end up as another, a chain of mutters has to join the two. Each mutter joins at
// most two groups of letters, so it takes at least as many mutters as there are links here.
import ./proofs/chains { is_forest, joins, joins_all, joins_words, needs_a_mutter_for_each }
import ./words { Letter, Mutter }

pub type Links {
  // Each letter leads to another of its group, until the last, which has none.
  next: List<Letter?> = List.filled(26, none),
  made: List<Letter> = [],
  // Each link's two letters, in the order that the links were made.
  pub readonly pairs: ProofOnly<List<Mutter>> = proof_only([]),
}
  claim is_forest(@pairs)
  claim @next.size == 26 and @made.size == @pairs.size
  claim every i, pair in @pairs { @made[i] == pair.from and @next[pair.from - 'A'] == pair.to }
  claim every letter: Letter { @next[letter - 'A'] is none or @made.has(letter) }

pub fn Links.new() -> Links {
  claim result.pairs.is_empty()

  Links {}
}

pub fn Links.count(self) -> Int {
  claim result == @pairs.size
  claim every plan: List<Mutter> {
    if joins_all(plan, @pairs) { result <= plan.size }
  } by {
    needs_a_mutter_for_each(plan, @pairs)
  }

  @made.size
}

pub fn Links.are_joined(self, a: Letter, b: Letter) -> Bool {
  // If they aren't, then joining them too takes one more mutter.
  claim every plan: List<Mutter> {
    if not result and joins_all(plan, @pairs) and joins(plan, a, b) { @pairs.size < plan.size }
  } by {
    needs_a_mutter_for_each(plan, @pairs + [Mutter { from: @last_of(a), to: @last_of(b) }])
  }

  @last_of(a) == @last_of(b)
}

// Joins each letter of `word` to the one that `goal` has in its place.
pub fn Links.join(edit self, word: [Letter], goal: [Letter]) {
  claim (old @pairs).is_prefix_of(@pairs)
  claim every plan: List<Mutter> {
    if joins_all(plan, old @pairs) and joins_words(plan, word, goal) { joins_all(plan, @pairs) }
  }

  for i, letter in word {
    (a, b) = (@last_of(letter), @last_of(goal[i]))
    if a == b { continue }
    @next[a - 'A'] = b
    @made.push(a)
    @pairs = proof_only(@pairs + [Mutter { from: a, to: b }])
  }
}

// Undoes the newest links, until there are `count`.
pub fn Links.rewind(edit self, count: Int) {
  claim 0 <= count <= old @pairs.size and @pairs == (old @pairs)[..count]

  for letter in @made[count..] { @next[letter - 'A'] = none }
  @made.truncate(count)
  @pairs = proof_only(@pairs[..count])
}

fn Links.last_of(self, letter: Letter) -> Letter {
  claim every pair in @pairs { pair.from != result }
  claim every plan: List<Mutter> {
    if joins_all(plan, @pairs) { joins(plan, letter, result) }
  }

  var last = letter
  while @next[last - 'A'] is some(next) { last = next }

  last
}
