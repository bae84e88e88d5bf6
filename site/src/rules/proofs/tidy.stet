// Why the solver needn't try every mutter. This is for proofs, and none of it runs.
//
// A plan is tidy if each of its mutters changes something, and parks letters only on the first
// letter that's unused. The solver tries only tidy plans, and this shows that it loses nothing.
//
// If a plan parks on some other unused letter, the two can trade places in the rest of it. That may
// spell a gentle word by accident, which changes the goals, and so which letters are unused. The
// tidying then has to start over. But a worry has left sooner, which can't go on happening.
import ../gentle { is_gentle }
import ../line { Line, after, is_clear, replayed, would_change }
import ../solver { Parking }
import ../words { Letter, Mutter, Word, alphabet }
import ./plans { clears, each_word_hears, each_word_meets_its_fate, fate, heard, leads_to }

pub spec fn is_unused(line: [Word], goals: [Word], letter: Letter) -> Bool {
  (every word in line { not word.has(letter) }) and every goal in goals { not goal.has(letter) }
}

pub spec fn first_unused(line: [Word], goals: [Word]) -> Letter? {
  alphabet.first_where(letter => is_unused(line, goals, letter))
}

pub spec fn is_worth_trying(line: Line, goals: [Word], mutter: Mutter, parking: Parking) -> Bool {
  would_change(line, mutter)
    and if parking == :first_unused and is_unused(line, goals, mutter.to) {
      first_unused(line, goals) == mutter.to
    }
}

pub spec fn is_tidy(line: Line, plan: [Mutter], goals: [Word], parking: Parking) -> Bool {
  if plan.is_empty() { return line == goals }
  is_worth_trying(line, goals, plan[0], parking)
    and is_tidy(after(line, plan[0]), plan[1..], goals, parking)
}

pub proof fn tidy_plan_leads_there(line: Line, plan: [Mutter], goals: [Word], parking: Parking) {
  require is_tidy(line, plan, goals, parking)
  claim leads_to(line, plan, goals)

  if not plan.is_empty() {
    tidy_plan_leads_there(after(line, plan[0]), plan[1..], goals, parking)
  }
}

// Any plan that clears a line has a tidy one that's no longer.
pub spec fn tidied(line: Line, plan: [Mutter]) -> [Mutter] {
  require clears(line, plan)
  decreases line.sum(word => delay(word, plan))
  claim result.size <= plan.size and clears(line, result)
  claim is_tidy(line, result, replayed(line, result), :first_unused)

  goals = replayed(line, plan)
  next = retold(line, plan, goals)
  proof each_word_meets_its_fate(line, plan)
  proof each_word_meets_its_fate(line, next)
  proof retelling_tidies_or_hastens(line, plan, goals)
  if is_as_quick(line, plan, next) {
    proof tidy_plan_leads_there(line, next, goals, :first_unused)
    prove replayed(line, next) == goals
    return next
  }

  tidied(line, next)
}

// If letters may be parked anywhere, it's enough to leave out the mutters that change nothing.
pub spec fn trimmed(line: Line, plan: [Mutter], goals: Line) -> [Mutter] {
  require leads_to(line, plan, goals)
  decreases plan.size
  claim result.size <= plan.size and is_tidy(line, result, goals, :anywhere)

  if plan.is_empty() { return plan }
  proof first_then_rest(line, plan)
  rest = trimmed(after(line, plan[0]), plan[1..], goals)
  if would_change(line, plan[0]) { [plan[0]] + rest } else { rest }
}

// How many of the mutters this word waits through.
spec fn delay(word: Word, plan: [Mutter]) -> Int {
  claim result >= 0

  if plan.is_empty() or is_gentle(word) { 0 } else { 1 + delay(heard(word, plan[0]), plan[1..]) }
}

spec fn is_as_quick(line: [Word], plan: [Mutter], other: [Mutter]) -> Bool {
  every word in line { delay(word, plan) <= delay(word, other) }
}

// Tidies from the front, until it's done or some word misses its goal.
spec fn retold(line: Line, plan: [Mutter], goals: [Word]) -> [Mutter] {
  decreases plan.size
  claim result.size <= plan.size

  if plan.is_empty() { return plan }
  if not would_change(line, plan[0]) { return retold(line, plan[1..], goals) }
  next = reparked(line, plan, goals)
  if not leads_to(line, next, goals) { return next }
  [next[0]] + retold(after(line, next[0]), next[1..], goals)
}

proof fn retelling_tidies_or_hastens(line: Line, plan: [Mutter], goals: Line) {
  require is_clear(goals), leads_to(line, plan, goals)
  decreases plan.size

  spec told = retold(line, plan, goals)
  claim clears(line, told) and is_as_quick(line, told, plan)
  claim if is_as_quick(line, plan, told) { is_tidy(line, told, goals, :first_unused) }

  if plan.is_empty() { return }
  if not would_change(line, plan[0]) {
    retelling_tidies_or_hastens(line, plan[1..], goals)
    return
  }

  next = reparked(line, plan, goals)
  reparking_does_no_harm(line, plan, goals)
  if leads_to(line, next, goals) {
    first_then_rest(line, next)
    retelling_tidies_or_hastens(after(line, next[0]), next[1..], goals)
    prove told[0] == next[0] and told[1..] == retold(after(line, next[0]), next[1..], goals)
    first_then_rest(line, told)
  }
}

proof fn first_then_rest(line: Line, plan: [Mutter]) {
  require not plan.is_empty()
  claim every place, word in after(line, plan[0]) {
    fate(line[place], plan) == fate(word, plan[1..])
      and delay(line[place], plan) == Int(not is_gentle(line[place])) + delay(word, plan[1..])
  }
}

// The plan, with its first mutter parking on the first unused letter, if it parks at all.
spec fn reparked(line: [Word], plan: [Mutter], goals: [Word]) -> [Mutter] {
  require not plan.is_empty()
  claim result.size == plan.size

  spare = first_unused(line, goals) else return plan
  if is_unused(line, goals, plan[0].to) { traded_plan(plan, plan[0].to, spare) } else { plan }
}

proof fn reparking_does_no_harm(line: Line, plan: [Mutter], goals: Line) {
  require is_clear(goals), leads_to(line, plan, goals)
  require not plan.is_empty() and would_change(line, plan[0])

  spec next = reparked(line, plan, goals)
  claim is_worth_trying(line, goals, next[0], :first_unused)
  claim clears(line, next) and is_as_quick(line, next, plan)
  claim if is_as_quick(line, plan, next) { leads_to(line, next, goals) }

  prove alphabet.has(plan[0].to)
  if is_unused(line, goals, plan[0].to) and first_unused(line, goals) is some(spare) {
    prove every word in line { fares_as_well(word, next, word, plan) } by {
      prove traded_word(word, plan[0].to, spare) == word
      prove traded_word(fate(word, plan), plan[0].to, spare) == fate(word, plan)
      trading_does_no_harm(word, plan, plan[0].to, spare)
    }
  }
}

spec fn traded(letter: Letter, a: Letter, b: Letter) -> Letter {
  if letter == a { b } else if letter == b { a } else { letter }
}

spec fn traded_word(word: Word, a: Letter, b: Letter) -> Word {
  word.map(letter => traded(letter, a, b))
}

spec fn traded_plan(plan: [Mutter], a: Letter, b: Letter) -> [Mutter] {
  plan.map(mutter => Mutter { from: traded(mutter.from, a, b), to: traded(mutter.to, a, b) })
}

// The twin leaves sooner than the word does, or else at the same time and as the same word.
spec fn fares_as_well(twin: Word, twin_plan: [Mutter], word: Word, plan: [Mutter]) -> Bool {
  is_gentle(fate(twin, twin_plan))
    and delay(twin, twin_plan) <= delay(word, plan)
    and if delay(twin, twin_plan) == delay(word, plan) { fate(twin, twin_plan) == fate(word, plan) }
}

proof fn trading_does_no_harm(word: Word, plan: [Mutter], a: Letter, b: Letter) {
  require is_gentle(fate(word, plan)), traded_word(fate(word, plan), a, b) == fate(word, plan)

  spec twin = traded_word(word, a, b)
  spec twin_plan = traded_plan(plan, a, b)
  claim fares_as_well(twin, twin_plan, word, plan)

  if not is_gentle(word) and not is_gentle(twin) {
    trading_does_no_harm(heard(word, plan[0]), plan[1..], a, b)
    prove heard(twin, twin_plan[0]) == traded_word(heard(word, plan[0]), a, b)
    prove twin_plan[1..] == traded_plan(plan[1..], a, b)
  }
}
