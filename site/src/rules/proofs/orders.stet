// The words and lemmas for proving that `has_an_order` rules out nothing that can be done.
part of orders

// A point in some plan.
spec data Progress {
  // What each letter from A to Z has become so far.
  now: Word,
  // The first letter of each mutter that has been said, but not yet counted.
  uncounted: List<Letter>,
  rest: List<Mutter>,
}

spec fn Progress.next(self) -> Progress {
  require not @rest.is_empty()
  claim result.rest.size < @rest.size

  Progress {
    now: @now.map(letter => if letter == @rest[0].from { @rest[0].to } else { letter }),
    uncounted: @uncounted + [@rest[0].from],
    rest: @rest[1..],
  }
}

spec fn Progress.counting(self, moves: [Letter]) -> Progress {
  Progress { ..self, uncounted: @uncounted.filter(letter => not moves.has(letter)) }
}

spec fn spells(now: [Letter], word: [Letter], goal: [Letter]) -> Bool {
  now.size == 26
    and word.size == goal.size
    and every i, letter in word { now[letter - 'A'] == goal[i] }
}

// The word spells its goal now, or will after some more of the mutters.
spec fn arrives(now: [Letter], rest: [Mutter], word: [Letter], goal: [Letter]) -> Bool {
  decreases rest.size

  if spells(now, word, goal) { return true }
  not rest.is_empty()
    and arrives(
      now.map(letter => if letter == rest[0].from { rest[0].to } else { letter }),
      rest[1..],
      word,
      goal,
    )
}

spec fn Trail.is_true_at(self, point: Progress) -> Bool {
  point.now.size == 26
    and (every a in 0..26 {
      every b in 0..26 {
        if @groups[a] == @groups[b] { point.now[a] == point.now[b] }
      }
    })
    and every a in 0..26 {
      if @last_seen[a] is some(seen) { point.now[a] == seen or point.uncounted.has(seen) }
    }
}

// The rest of the plan takes the words in these places to their goals.
spec fn Trail.fits(
  self,
  point: Progress,
  line: [Word],
  goals: [Word],
  places: [Int],
  left: Int,
) -> Bool {
  @is_true_at(point) and point.uncounted.size + point.rest.size <= left and every place in places {
    0 <= place < goals.size <= line.size
      and arrives(point.now, point.rest, line[place], goals[place])
  }
}

spec fn Trail.has_a_way(self, line: [Word], goals: [Word], places: [Int], left: Int) -> Bool {
  any point: Progress { @fits(point, line, goals, places, left) }
}

// There's a way in which the word in this place is the next to leave.
spec fn Trail.lets_leave(
  self,
  place: Int,
  line: [Word],
  goals: [Word],
  places: [Int],
  left: Int,
) -> Bool {
  any point: Progress {
    @fits(point, line, goals, places, left)
      and places.has(place)
      and spells(point.now, line[place], goals[place])
  }
}

spec fn Trail.are_moves(self, moves: [Letter], word: Word, goal: Word) -> Bool {
  moves.all_distinct(letter => letter) and every seen in moves {
    any i, letter in word {
      i < goal.size and @last_seen[letter - 'A'] == seen and seen != goal[i]
    }
  }
}

proof fn arrives_at_its_fate(now: [Letter], plan: [Mutter], word: Word, spelled: Word) {
  require spells(now, word, spelled)
  decreases plan.size
  claim arrives(now, plan, word, fate(spelled, plan))

  if plan.is_empty() or is_gentle(spelled) { return }
  arrives_at_its_fate(
    now.map(letter => if letter == plan[0].from { plan[0].to } else { letter }),
    plan[1..],
    word,
    heard(spelled, plan[0]),
  )
}

proof fn any_plan_fits_at_first(line: [Word], goals: [Word], places: [Int], left: Int) {
  require every place in places { 0 <= place < goals.size }
  claim every plan: List<Mutter> {
    if meets(plan, line, goals) and plan.size <= left {
      at_first.has_a_way(line, goals, places, left)
    }
  } by {
    prove every word in line { arrives(alphabet, plan, word, fate(word, plan)) } by {
      arrives_at_its_fate(alphabet, plan, word, word)
    }

    prove at_first.fits(
      Progress { now: alphabet, uncounted: [], rest: plan },
      line,
      goals,
      places,
      left,
    )
  }
}

proof fn some_word_leaves_next(
  trail: Trail,
  point: Progress,
  line: [Word],
  goals: [Word],
  places: [Int],
  left: Int,
) {
  require trail.fits(point, line, goals, places, left), not places.is_empty()
  decreases point.rest.size
  claim any place in places { trail.lets_leave(place, line, goals, places, left) }

  if any place in places { spells(point.now, line[place], goals[place]) } { return }
  some_word_leaves_next(trail, point.next(), line, goals, places, left)
}

proof fn joined_letters_never_part(now: [Letter], rest: [Mutter], word: [Letter], goal: [Letter]) {
  require arrives(now, rest, word, goal)
  decreases rest.size
  claim now.size == 26 and word.size == goal.size
  claim every i, a in word {
    every j, b in word {
      if now[a - 'A'] == now[b - 'A'] { goal[i] == goal[j] }
    }
  }

  if spells(now, word, goal) { return }
  joined_letters_never_part(
    now.map(letter => if letter == rest[0].from { rest[0].to } else { letter }),
    rest[1..],
    word,
    goal,
  )
}

proof fn each_move_was_said(trail: Trail, moves: [Letter], word: Word, goal: Word) {
  require trail.are_moves(moves, word, goal)
  claim every point: Progress {
    if trail.is_true_at(point) and spells(point.now, word, goal) {
      point.counting(moves).uncounted.size + moves.size <= point.uncounted.size
    }
  } by {
    pigeonhole(moves, letter => letter, point.uncounted.filter(letter => moves.has(letter)))
  }
}
