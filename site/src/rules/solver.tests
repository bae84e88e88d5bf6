import random
import ./gentle
import ./fortnight { chapters }
import ./plain_search
import ./words { spell_all, spell_mutters }

fn fewest(line: Line, limit: Int) -> Int? {
  match solve(line, limit) {
    :found(plan) => plan.size
    :impossible => none
  }
}

expect solve(spell_all("HILLS"), 0) == :found([])
expect fewest(spell_all("BILLS DEBT DRIP"), 9) == 4
expect fewest(spell_all("BILLS DEBT DRIP"), 3) is none
expect fewest(spell_all("BILLS EEEE"), 9) is none
expect solve(spell_all("BILLS DEBT DRIP"), 9, effort: :at_most(100)) fails GaveUp {}

test "it uses a letter again once a word has left with it" {
  expect solve(spell_all("LATE TASK"), 2) == :found(spell_mutters("TK KE"))
}

// The plain version, which tries every mutter at every turn.
fn can_clear(line: Line, left: Int) -> Bool {
  if is_clear(line) { return true }
  left > 0 and alphabet.any(from => {
    has_letter(line, from)
      and alphabet.any(to => can_clear(after(line, Mutter { from, to }), left - 1))
  })
}

test "it agrees with trying every pair of mutters" {
  set_time_limit(120s)

  // Gentle words that have been disturbed a little are near enough to be clearable quite often.
  var rng = random.new(each(0..40))
  var line = rng.sample(gentle.all, 2).map(entry => entry.word)
  for _ in 0..rng.between(1, 3) {
    letters = line[0] + line[1]
    mutter = Mutter { from: letters[rng.below(letters.size)], to: alphabet[rng.below(26)] }
    line = line.map(word => mutter.change(word))
  }

  expect fewest(line, 2) == [0, 1, 2].first_where(count => can_clear(line, count))
  expect fewest(line, 2) == plain_search.fewest(line, 2)
}

test "it agrees with the plain search, on lines of up to four worries and six mutters" {
  set_time_limit(5m)
  worries = chapters.flat_map(chapter => spell_all(chapter.worries))
  var rng = random.new(each(0..100))
  line = rng.sample(worries, Size(rng.between(2, 4)))
  expect fewest(line, 6) == plain_search.fewest(line, 6)
}

const of_few_letters =
  spell_all("ALERT DATES STEAL LATE RATS LIES TEAR SALE EARS LESS TEST ART SAT LET")

test "trying the orders of leaving changes no answer, for words that share their letters" {
  set_time_limit(120s)
  var rng = random.new(each(0..60))
  line = rng.sample(of_few_letters, Size(rng.between(2, 3)))
  expect solve(line, 6) == solve(line, 6, pruning: :by_links)
  expect fewest(line, 5) == plain_search.fewest(line, 5)
}

test "the shortest way may lead to a word that's far down its list of wishes" {
  line = spell_all("SPAM DUST LOST")
  expect is_clear(after_all(line, spell_mutters("PL SC LS TK")))
  expect fewest(line, 9) == 4
}

test "two letters trade places by way of a third, which is in neither word" {
  var search = Search { words: [], wishes: [], effort: :until_it_knows, goals: spell_all("TEA") }
  expect search.reach_goals(spell_all("ETA"), 2) is none
  expect search.reach_goals(spell_all("ETA"), 3) == some(spell_mutters("EB TE BT"))
}

fn fewest_for(words: Str, goals: Str, limit: Int) -> Int? {
  if solve_for(spell_all(words), spell_all(goals), limit) is :found(plan) {
    plan.size
  } else {
    none
  }
}

expect fewest_for("LATE TASK", "LAKE EASE", 9) == 2
expect fewest_for("LATE TASK", "CAKE EASE", 9) == 3
expect fewest_for("LATE TASK", "CAKE EASE", 2) is none
expect fewest_for("BILLS", "BLOOM", 5) == 3
expect fewest_for("BILLS DEBT DRIP", "BLOOM", 5) is none
expect fewest_for("BILLS", "TENTS", 9) is none
expect fewest_for("LATE LATE", "LAKE CAKE", 4) is none

expect solve_for(
  spell_all("BILLS DEBT"),
  spell_all("BLOOM"),
  9,
  effort: :at_most(9),
) fails GaveUp {}

test "a goal is reached even if parking on the first unused letter spells another gentle word" {
  // R and Y have to trade places, and by way of B they would spell BARN or BAY.
  expect fewest_for("YAR RAYN", "RAY YARN", 9) == 3
  expect fewest_for("CUT TOABS BUT", "CUB BOATS TUB", 3) == 3
}

test "it agrees with the plain search when the first few words have goals" {
  set_time_limit(5m)
  worries = chapters.flat_map(chapter => spell_all(chapter.worries))
  var rng = random.new(each(0..100))
  line = rng.sample(worries, Size(rng.between(1, 3)))
  var goals: Line = [], pins = Map<Int, Word>()
  for place in 0..rng.between(1, line.size) {
    nearest = wishes.of(line[place])
    goals.push(nearest[rng.below(min(12, nearest.size))].word)
    pins[place] = goals[place]
  }

  found = if solve_for(line, goals, 6) is :found(plan) { some(plan.size) } else { none }
  expect found == plain_search.fewest(line, 6, pins: pins)
}

test "a long search holds no more dead ends than it has room for, and still finds the fewest" {
  set_time_limit(5m)
  (line, goals) = (spell_all("CRASH LEAKS"), spell_all("BREAD HARES"))
  var search = Search { words: [], wishes: [], parking: :anywhere, effort: :until_it_knows, goals }
  search.dead_ends = DeadEnds(room: 25_000)
  expect search.reach_goals(line, 9) is none
  expect search.reach_goals(line, 10)?.size == 10
  expect search.dead_ends.size() <= 25_000
}
