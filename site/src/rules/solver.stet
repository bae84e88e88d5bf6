// Looks for the shortest way to clear a line.
//
// There are hundreds of possible mutters at each turn, so it works from the other end. It first
// chooses a gentle goal for each word, keeping only the choices that neither `Links` nor
// `has_an_order` rules out, and then looks for an order of mutters that reaches those goals.
//
// Each date's night depends on how effort is counted here. The dealer calls `solve` with a fixed
// effort and `:by_links`, and passes over a deal that runs out. So on that path, a change to what a
// step costs, to the order of the steps or to which are skipped can give a date another night, even
// if it only makes the search quicker. No claim would notice, and dealer.tests holds only some
// dates. Put a new shortcut behind `Pruning`, as the orders of leaving are.
import ./dead_ends { DeadEnds }
import ./gentle { is_gentle }
import ./line { Line, after, after_all, has_letter, is_clear, needs_at_least, replayed, waiting }
import ./links { Links }
import ./orders { has_an_order }
import ./proofs/chains { joins, joins_a_word_to_its_fate, joins_all, joins_its_own, joins_words }
import ./proofs/plans {
  clears, clears_to, each_word_meets_its_fate, fate, fate_is_never_ruled_out, leads_to, meets,
}
import ./proofs/tidy {
  first_unused, is_tidy, is_unused, is_worth_trying, tidied, tidy_plan_leads_there, trimmed,
}
import ./wishes { Wish, can_become }
import ./words { Letter, Mutter, Word, alphabet }

part proofs/solver

// `impossible` means that there's no way within the limit.
pub type Answer = found(List<Mutter>) | impossible

// Effort is counted in goals considered, and not in time, so every device gives the same answer.
// Changing what it counts can change a date's night, as the top of this file says.
pub type Effort = at_most(Int) | until_it_knows
const effort_of_a_mutter = 40
const effort_of_trying_orders = 40

// What rules goals out. It changes the effort that an answer takes, and never the answer.
pub type Pruning = by_links | by_links_and_orders

// To keep two letters from meeting, a plan may park one on a letter that's unused. If
// any gentle word will do, the first such letter stands for the rest. If a word has a given goal it
// doesn't, since leaving sooner, as some other word, is then a loss.
pub type Parking = first_unused | anywhere

// Running out of effort is a failure and not an answer, so that it can't pass for "impossible".
pub data GaveUp {}

pub fn solve(
  line: Line,
  limit: Int,
  effort: Effort = :until_it_knows,
  pruning: Pruning = :by_links_and_orders,
) -> Answer {
  claim if effort is :until_it_knows { succeeds }
  claim if succeeds and result is :found(plan) {
    plan.size <= limit and is_clear(replayed(line, plan))
  }

  // It misses nothing: no plan is shorter, and "impossible" is the truth.
  claim if succeeds and result is :found(plan) { needs_at_least(line, plan.size) }
  claim if succeeds and result is :impossible { needs_at_least(line, limit + 1) }

  :found(plan) = shortest(waiting(line), [], :first_unused, pruning, limit, effort) else {
    proof tidy_plans_are_enough(line, limit)
    return :impossible
  }

  if not is_clear(after_all(line, plan)) { panic("the plan is wrong") }
  proof tidy_plans_are_enough(line, plan.size - 1)
  :found(plan)
}

// The same, for when the first few words each have to become a given gentle word.
pub fn solve_for(words: Line, goals: Line, limit: Int, effort: Effort = :until_it_knows) -> Answer {
  require goals.size <= words.size
  claim if effort is :until_it_knows { succeeds }
  claim if succeeds and result is :found(plan) {
    plan.size <= limit and clears_to(words, plan, goals)
  }

  claim if succeeds {
    every other: List<Mutter> {
      if clears_to(words, other, goals) {
        if result is :found(plan) { other.size >= plan.size } else { other.size > limit }
      }
    }
  }

  :found(plan) = shortest(words, goals, :anywhere, :by_links_and_orders, limit, effort) else {
    proof trimmed_plans_are_enough(words, goals, limit)
    return :impossible
  }

  end = after_all(words, plan)
  if not is_clear(end) or end[..goals.size] != goals { panic("the plan is wrong") }
  proof each_word_meets_its_fate(words, plan)
  proof trimmed_plans_are_enough(words, goals, plan.size - 1)
  :found(plan)
}

// Tries each length in turn. The first few words' goals are given, and it chooses the rest.
fn shortest(
  words: Line,
  goals: Line,
  parking: Parking,
  pruning: Pruning,
  limit: Int,
  effort: Effort,
) -> Answer {
  proved require goals.size <= words.size
  claim if effort is :until_it_knows { succeeds }
  claim if succeeds and result is :found(plan) {
    plan.size <= limit and leads_nowhere(words, goals, parking, plan.size - 1)
  }

  claim if succeeds and result is :impossible { leads_nowhere(words, goals, parking, limit) }

  var search = Search {
    words,
    wishes: words.map(word => wishes.of(word)),
    parking,
    pruning,
    effort,
    goals,
  }

  proof a_word_needs_a_wish(words, search.wishes)
  if search.wishes.any(choices => choices.is_empty()) { return :impossible }

  for place, goal in goals {
    proof any_plan_joins(words[place])
    if not can_become(words[place], goal) { return :impossible }
    search.links.join(words[place], goal)
  }

  for length in 0..=limit {
    invariant search.goals == goals and are_forced(search.links.pairs, words, goals)

    // Every shorter length has been ruled out.
    invariant leads_nowhere(words, goals, parking, length - 1) and search.effort.is_left_of(effort)

    if search.choose_goals(length) is some(plan) { return :found(plan) }
    if not search.effort.remains() { fail GaveUp {} }
  }

  :impossible
}

fn Effort.remains(self) -> Bool {
  if self is :at_most(amount) { amount > 0 } else { true }
}

fn Effort.spend(edit self, cost: Size) {
  if self is :at_most(amount) { self = :at_most(amount - cost) }
}

type Search {
  words: Line,
  wishes: List<List<Wish>>,
  parking: Parking = :first_unused,
  pruning: Pruning = :by_links_and_orders,
  effort: Effort,
  goals: List<Word> = [],
  links: Links = Links(),
  // These are for the present goals. Nothing else here grows as a search goes on.
  dead_ends: DeadEnds = DeadEnds(),
}

// This and `reach_goals` don't give an Answer, since they also find nothing when the effort runs
// out. `shortest` tells the two apart.
fn Search.choose_goals(edit self, length: Int) -> List<Mutter>? {
  proved require has_every_wish(@words, @wishes) and @goals.size <= @words.size
  proved require are_forced(@links.pairs, @words, @goals)
  claim @words == old @words and @wishes == old @wishes and @parking == old @parking
  claim @effort.is_left_of(old @effort)
  claim if result is some(plan) { plan.size <= max(0, length) }
  claim if result is none { @goals == old @goals and @links.pairs == old @links.pairs }

  // If it finds nothing, and hasn't run out of effort, there was nothing to find.
  claim if result is none and @effort.remains() { leads_nowhere(@words, @goals, @parking, length) }

  place = @goals.size
  if place == @words.size {
    @dead_ends = DeadEnds()
    proof all_goals_are_chosen(@words, @goals, @parking, length)
    return @reach_goals(copy @words, length)
  }

  if @has_no_order(copy @words, length) { return none }
  links_before = @links.count()
  @effort.spend(@wishes[place].size)
  for choice in 0..@wishes[place].size {
    invariant @goals == old @goals and @links.pairs == old @links.pairs
    invariant if @effort.remains() {
      every tried in 0..choice {
        leads_nowhere(@words, @goals + [@wishes[place][tried].word], @parking, length)
      }
    }

    if not @effort.remains() { return none }
    @links.join(@words[place], @wishes[place][choice].word)

    // A goal that's passed over here needs more mutters than there are.
    proof any_plan_joins(@words[place])
    prove if @links.count() > length {
      leads_nowhere(@words, @goals + [@wishes[place][choice].word], @parking, length)
    }

    if @links.count() <= length {
      @goals.push(@wishes[place][choice].word)
      if @choose_goals(length) is some(plan) { return plan }
      _ = @goals.pop()
    }

    @links.rewind(links_before)
  }

  // Whatever this word becomes is one of its wishes, and none of them led anywhere.
  proof if @effort.remains() {
    all_wishes_are_tried(@words, @wishes, @goals, @parking, length)
  }

  none
}

fn Search.reach_goals(edit self, line: Line, left: Int) -> List<Mutter>? {
  proved require not @effort.remains() or are_dead_ends(@dead_ends, @goals, @parking)
  claim identical(self, Search { ..old self, effort: @effort, dead_ends: @dead_ends })
  claim @effort.is_left_of(old @effort)
  claim if result is some(plan) { plan.size <= max(0, left) }
  claim if result is none and @effort.remains() {
    is_out_of_reach(line, @goals, @parking, left) and are_dead_ends(@dead_ends, @goals, @parking)
  }

  proof tidy_plans_lead_there(line, @goals, @parking)
  links = try links_to(line, @goals)
  if links.count() == 0 { return some([]) }
  if links.count() > left or @dead_ends.has(line, left) { return none }
  if @has_no_order(line, left) { return none }

  mutters = worth_trying(line, @goals, @parking)
  for tried, mutter in mutters {
    invariant @effort.is_left_of(old @effort)
      and (not @effort.remains() or are_dead_ends(@dead_ends, @goals, @parking))
    invariant if @effort.remains() {
      every plan: List<Mutter> {
        if is_tidy(line, plan, @goals, @parking) and 0 < plan.size <= left {
          not mutters[..tried].has(plan[0])
        }
      }
    }

    // With no mutter to spare, none can be spent on joining two groups that needn't meet.
    if links.count() == left and not links.are_joined(mutter.from, mutter.to) { continue }
    @effort.spend(effort_of_a_mutter)
    if not @effort.remains() { return none }
    if @reach_goals(after(line, mutter), left - 1) is some(rest) { return [mutter] + rest }
  }

  @dead_ends.add(line, left)
  none
}

fn Search.has_no_order(edit self, line: Line, left: Int) -> Bool {
  if @pruning == :by_links { return false }
  @effort.spend(effort_of_trying_orders)
  not has_an_order(line, @goals, left)
}

// Returns none if some word can no longer become its goal.
fn links_to(line: [Word], goals: [Word]) -> Links? {
  claim every plan: List<Mutter> {
    if leads_to(line, plan, goals) { result is some(links) and joins_all(plan, links.pairs) }
  }

  claim if line == goals { result is some(links) and links.pairs.is_empty() }

  var links = Links()
  for place, word in line {
    proof any_plan_joins(word)
    goal = goals[place]
    if word == goal { continue }
    if not can_become(word, goal) or is_gentle(word) { return none }
    links.join(word, goal)
  }

  links
}

fn worth_trying(line: [Word], goals: [Word], parking: Parking) -> List<Mutter> {
  claim every mutter: Mutter {
    if is_worth_trying(line, goals, mutter, parking) { result.has(mutter) }
  }

  prove every letter: Letter { alphabet.has(letter) }
  sources = alphabet.filter(from => has_letter(line, from))
  if parking == :anywhere { return mutters_between(sources, alphabet) }

  var targets = alphabet.filter(letter => {
    line.any(word => word.has(letter)) or goals.any(goal => goal.has(letter))
  })

  prove every letter: Letter { targets.has(letter) != is_unused(line, goals, letter) }
  prove alphabet.first_where(letter => not targets.has(letter)) == first_unused(line, goals)
  if alphabet.first_where(letter => not targets.has(letter)) is some(spare) { targets.push(spare) }
  prove every mutter: Mutter {
    if is_worth_trying(line, goals, mutter, parking) {
      has_letter(line, mutter.from) and targets.has(mutter.to) and mutter.from != mutter.to
    }
  }

  mutters_between(sources, targets)
}

fn mutters_between(sources: [Letter], targets: [Letter]) -> List<Mutter> {
  claim every from in sources {
    every to in targets { from == to or result.has(Mutter { from, to }) }
  }

  var mutters: List<Mutter> = []
  for from in sources {
    mutters.append(targets.filter(to => to != from).map(to => Mutter { from, to }))
  }

  mutters
}
