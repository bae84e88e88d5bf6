// Why a plan needs a mutter for each link. This is for proofs, and none of it runs.
//
// Each letter begins in a group of its own, and each mutter merges the groups of its two letters.
import ../words { Letter, Mutter, Word }
import ./plans { fate, heard }

// The letter that stands for this one's group, once the whole plan has been said.
spec fn leader(plan: [Mutter], letter: Letter) -> Letter {
  last = plan.last() else return letter
  earlier = plan[..plan.size - 1]
  if leader(earlier, letter) == leader(earlier, last.from) {
    leader(earlier, last.to)
  } else {
    leader(earlier, letter)
  }
}

pub spec fn joins(plan: [Mutter], a: Letter, b: Letter) -> Bool {
  leader(plan, a) == leader(plan, b)
}

pub spec fn joins_all(plan: [Mutter], pairs: [Mutter]) -> Bool {
  every pair in pairs { joins(plan, pair.from, pair.to) }
}

pub spec fn joins_words(plan: [Mutter], word: [Letter], goal: [Letter]) -> Bool {
  word.size == goal.size and every i, letter in word { joins(plan, letter, goal[i]) }
}

// Once a pair has left a letter, no pair leaves it again or comes to it. So they make no loop.
pub spec fn is_forest(pairs: [Mutter]) -> Bool {
  every later in 0..pairs.size {
    pairs[later].from != pairs[later].to and every earlier in 0..later {
      pairs[earlier].from != pairs[later].from and pairs[earlier].from != pairs[later].to
    }
  }
}

pub proof fn joins_its_own(plan: [Mutter]) {
  claim joins_all(plan, plan)

  if not plan.is_empty() { joins_its_own(plan[..plan.size - 1]) }
}

// A letter only ever turns into another of its group.
pub proof fn joins_a_word_to_its_fate(plan: [Mutter], word: Word) {
  claim joins_words(plan, word, fate(word, plan))

  joins_its_own(plan)
  stays_in_its_group(plan, word, plan)
}

proof fn stays_in_its_group(plan: [Mutter], word: Word, rest: [Mutter]) {
  require joins_all(plan, rest)
  claim joins_words(plan, word, fate(word, rest))

  if not rest.is_empty() { stays_in_its_group(plan, heard(word, rest[0]), rest[1..]) }
}

// Each mutter unseats at most one leader, and each pair can be given a different unseated letter.
pub proof fn needs_a_mutter_for_each(plan: [Mutter], pairs: [Mutter]) {
  require is_forest(pairs), joins_all(plan, pairs)
  claim pairs.size <= plan.size

  prove every pair in pairs {
    joins(plan, pair.from, root(pairs, pair.from))
      and every other in pairs { other.from != root(pairs, pair.from) }
  } by {
    root_ends_its_chain(plan, pairs, pair.from)
  }

  prove every pair in pairs { unseated(plan).has(follower(plan, pairs, pair.from)) } by {
    a_follower_was_unseated(plan, follower(plan, pairs, pair.from))
  }

  pigeonhole(pairs, pair => follower(plan, pairs, pair.from), unseated(plan))
}

spec fn follower(plan: [Mutter], pairs: [Mutter], letter: Letter) -> Letter {
  if leader(plan, letter) == letter { root(pairs, letter) } else { letter }
}

spec fn unseated(plan: [Mutter]) -> [Letter] {
  claim result.size == plan.size

  last = plan.last() else return []
  unseated(plan[..plan.size - 1]) + [leader(plan[..plan.size - 1], last.from)]
}

proof fn a_follower_was_unseated(plan: [Mutter], letter: Letter) {
  claim leader(plan, letter) == letter or unseated(plan).has(letter)

  if not plan.is_empty() { a_follower_was_unseated(plan[..plan.size - 1], letter) }
}

// Where following the pairs leads from this letter.
spec fn root(pairs: [Mutter], letter: Letter) -> Letter {
  last = pairs.last() else return letter
  reached = root(pairs[..pairs.size - 1], letter)
  if reached == last.from { last.to } else { reached }
}

proof fn root_ends_its_chain(plan: [Mutter], pairs: [Mutter], letter: Letter) {
  require is_forest(pairs), joins_all(plan, pairs)
  claim joins(plan, letter, root(pairs, letter))
  claim every pair in pairs { pair.from != root(pairs, letter) }

  if not pairs.is_empty() { root_ends_its_chain(plan, pairs[..pairs.size - 1], letter) }
}
