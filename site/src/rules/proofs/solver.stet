// The words and lemmas for proving that the solver misses nothing.
part of solver

// Effort that has run out doesn't come back, and effort that has no limit doesn't get one.
spec fn Effort.is_left_of(self, earlier: Effort) -> Bool {
  match earlier {
    :at_most(before) => self is :at_most(now) and now <= before
    :until_it_knows => self is :until_it_knows
  }
}

spec fn has_every_wish(words: [Word], choices: [List<Wish>]) -> Bool {
  choices.size == words.size and every place, word in words {
    every goal: Word {
      if is_gentle(goal) and can_become(word, goal) {
        any wish in choices[place] { wish.word == goal }
      }
    }
  }
}

spec fn are_forced(pairs: [Mutter], words: [Word], goals: [Word]) -> Bool {
  every plan: List<Mutter> {
    if meets(plan, words, goals) { joins_all(plan, pairs) }
  }
}

// With these first goals, no tidy plan is short enough, whatever the other words become.
spec fn leads_nowhere(words: Line, goals: [Word], parking: Parking, length: Int) -> Bool {
  every plan: List<Mutter> {
    if meets(plan, words, goals)
        and clears(words, plan)
        and is_tidy(words, plan, replayed(words, plan), parking) {
      plan.size > length
    }
  }
}

spec fn is_out_of_reach(line: Line, goals: [Word], parking: Parking, left: Int) -> Bool {
  every plan: List<Mutter> {
    if is_tidy(line, plan, goals, parking) { plan.size > left }
  }
}

spec fn are_dead_ends(ends: DeadEnds, goals: [Word], parking: Parking) -> Bool {
  every line: Line {
    every left: Int {
      if ends.holds(line, left) { is_out_of_reach(line, goals, parking, left) }
    }
  }
}

proof fn any_plan_joins(word: Word) {
  claim every plan: List<Mutter> {
    joins_words(plan, word, fate(word, plan)) and can_become(word, fate(word, plan))
  } by {
    joins_a_word_to_its_fate(plan, word)
    fate_is_never_ruled_out(word, plan)
  }
}

proof fn tidy_plans_lead_there(line: Line, goals: [Word], parking: Parking) {
  claim every plan: List<Mutter> {
    if is_tidy(line, plan, goals, parking) { leads_to(line, plan, goals) and joins_all(plan, plan) }
  } by {
    tidy_plan_leads_there(line, plan, goals, parking)
    joins_its_own(plan)
  }
}

proof fn all_goals_are_chosen(words: Line, goals: Line, parking: Parking, length: Int) {
  require goals.size == words.size
  claim if is_out_of_reach(words, goals, parking, length) {
    leads_nowhere(words, goals, parking, length)
  }

  prove every plan: List<Mutter> {
    if meets(plan, words, goals) { replayed(words, plan) == goals }
  } by {
    each_word_meets_its_fate(words, plan)
  }
}

proof fn all_wishes_are_tried(
  words: Line,
  choices: [List<Wish>],
  goals: Line,
  parking: Parking,
  length: Int,
) {
  require has_every_wish(words, choices), goals.size < words.size
  require every wish in choices[goals.size] {
    leads_nowhere(words, goals + [wish.word], parking, length)
  }

  claim leads_nowhere(words, goals, parking, length)

  word = words[goals.size]
  prove every plan: List<Mutter> {
    if meets(plan, words, goals) and clears(words, plan) {
      any wish in choices[goals.size] { meets(plan, words, goals + [wish.word]) }
    }
  } by {
    fate_is_never_ruled_out(word, plan)
  }
}

proof fn a_word_needs_a_wish(words: Line, choices: [List<Wish>]) {
  require has_every_wish(words, choices)
  claim every plan: List<Mutter> {
    if clears(words, plan) {
      every place in 0..choices.size { not choices[place].is_empty() }
    }
  } by {
    prove every place, word in words { not choices[place].is_empty() } by {
      fate_is_never_ruled_out(word, plan)
    }
  }
}

proof fn tidy_plans_are_enough(line: Line, length: Int) {
  require leads_nowhere(waiting(line), [], :first_unused, length)
  claim needs_at_least(line, length + 1)

  prove every plan: List<Mutter> {
    if is_clear(replayed(line, plan)) { plan.size > length }
  } by {
    each_word_meets_its_fate(line, plan)

    // The search would have found this one, which is no longer than the plan.
    prove tidied(waiting(line), plan).size > length
  }
}

proof fn trimmed_plans_are_enough(words: Line, goals: Line, length: Int) {
  require leads_nowhere(words, goals, :anywhere, length)
  claim every plan: List<Mutter> {
    if clears_to(words, plan, goals) { plan.size > length }
  } by {
    each_word_meets_its_fate(words, plan)
    spec end = replayed(words, plan)

    // The search would have found this one, which is no longer and ends the same.
    spec short = trimmed(words, plan, end)
    tidy_plan_leads_there(words, short, end, :anywhere)
  }
}
