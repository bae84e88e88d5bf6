// Looks for the shortest way to clear a line.
//
// There are hundreds of possible mutters at each turn, so it works from the other end. It first
// chooses a gentle goal for each word, keeping only the choices that `Links` doesn't rule out, and
// then looks for an order of mutters that reaches those goals.
import ./gentle { is_gentle }
import ./line { Line, after, after_all, has_letter, is_clear, replayed, waiting }
import ./links { Links }
import ./wishes { Wish, can_become }
import ./words { Mutter, Word, alphabet }

pub type Answer = found(List<Mutter>) | impossible | gave_up

// Effort is counted in goals considered, and not in time, so every device gives the same answer.
const usual_effort = 3_000_000
const effort_of_a_mutter = 40

pub fn solve(line: Line, limit: Int, effort: Int = usual_effort) -> Answer {
  claim if result is :found(plan) { plan.size <= limit and is_clear(replayed(line, plan)) }

  words = waiting(line)
  var search = Search { words, wishes: words.map(word => wishes.of(word)), effort }
  if search.wishes.any(choices => choices.is_empty()) { return :impossible }

  for length in 0..=limit {
    if search.choose_goals(length) is some(plan) {
      if plan.size > limit or not is_clear(after_all(line, plan)) { panic("the plan is wrong") }
      return :found(plan)
    }

    if search.effort <= 0 { return :gave_up }
  }

  :impossible
}

type Search {
  words: Line,
  wishes: List<List<Wish>>,
  effort: Int,
  goals: List<Word> = [],
  links: Links = Links(),
  // The lines from which the present goals were out of reach, with so many mutters left.
  dead_ends: Set<(Line, Int)> = Set(),
}

fn Search.choose_goals(edit self, length: Int) -> List<Mutter>? {
  place = @goals.size
  if place == @words.size {
    @dead_ends = Set()
    return @reach_goals(copy @words, length)
  }

  links_before = @links.count()
  @effort -= @wishes[place].size
  for choice in 0..@wishes[place].size {
    if @effort <= 0 { return none }
    @links.join(@words[place], @wishes[place][choice].word)
    if @links.count() <= length {
      @goals.push(@wishes[place][choice].word)
      if @choose_goals(length) is some(plan) { return plan }
      _ = @goals.pop()
    }

    @links.rewind(links_before)
  }

  none
}

fn Search.reach_goals(edit self, line: Line, left: Int) -> List<Mutter>? {
  links = try links_to(line, @goals)
  if links.count() == 0 { return some([]) }
  if links.count() > left or @dead_ends.has((copy line, left)) { return none }

  for mutter in worth_trying(line, @goals) {
    // With no mutter to spare, none can be spent on joining two groups that needn't meet.
    if links.count() == left and not links.are_joined(mutter.from, mutter.to) { continue }
    @effort -= effort_of_a_mutter
    if @effort <= 0 { return none }
    if @reach_goals(after(line, mutter), left - 1) is some(rest) { return [mutter] + rest }
  }

  @dead_ends.add((copy line, left))
  none
}

// Returns none if some word can no longer become its goal.
fn links_to(line: [Word], goals: [Word]) -> Links? {
  var links = Links()
  for place, word in line {
    goal = goals[place]
    if word == goal { continue }
    if not can_become(word, goal) or is_gentle(word) { return none }
    links.join(word, goal)
  }

  links
}

// The letters that are in no word and no goal are all alike, so one of them stands for the rest.
fn worth_trying(line: [Word], goals: [Word]) -> List<Mutter> {
  var targets = alphabet.filter(letter => {
    line.any(word => word.has(letter)) or goals.any(goal => goal.has(letter))
  })

  if alphabet.first_where(letter => not targets.has(letter)) is some(spare) { targets.push(spare) }

  alphabet
    .filter(from => has_letter(line, from))
    .flat_map(from => targets.filter(to => to != from).map(to => Mutter { from, to }))
}
