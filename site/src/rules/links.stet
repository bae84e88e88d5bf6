// A quick lower bound on the mutters that it takes to turn some words into others.
//
// If a letter is to end up as another, a chain of mutters has to join the two. Each mutter joins at
// most two groups of letters, so it takes at least as many mutters as there are links here.
import ./words { Letter }

pub type Links {
  // Each letter leads to another of its group, until the last, which has none.
  next: List<Letter?> = List.filled(26, none),
  made: List<Letter> = [],
}

pub fn Links.new() -> Links { Links {} }

pub fn Links.count(self) -> Int { @made.size }

pub fn Links.are_joined(self, a: Letter, b: Letter) -> Bool { @last_of(a) == @last_of(b) }

// Joins each letter of `word` to the one that `goal` has in its place.
pub fn Links.join(edit self, word: [Letter], goal: [Letter]) {
  for i, letter in word {
    (a, b) = (@last_of(letter), @last_of(goal[i]))
    if a == b { continue }
    @next[a - 'A'] = b
    @made.push(a)
  }
}

// Undoes the newest links, until there are `count`.
pub fn Links.rewind(edit self, count: Int) {
  for letter in @made[count..] { @next[letter - 'A'] = none }
  @made.truncate(count)
}

fn Links.last_of(self, letter: Letter) -> Letter {
  var last = letter
  while @next[last - 'A'] is some(next) { last = next }
  last
}
