// What the cat says when it's asked.
import ./game { Game }
import ./line { Line, after_all, is_clear, needs_at_least, replayed, waiting }
import ./pins { Aim, Pins, is_broken, reaches }
import ./proofs/plans { clears, clears_to, each_word_meets_its_fate, leads_to }
import ./solver { Answer, Effort, solve, solve_for }
import ./words { Mutter, Word }

pub type Advice = go_on(plan: List<Mutter>) | go_back(steps: Int) | no_way_to(pins: List<Word>)

pub fn advise(pins: Pins, game: Game, effort: Effort = :until_it_knows) -> Advice {
  spec all = pins.aims(game.line)
  claim if effort is :until_it_knows { succeeds }

  // A way that it offers empties the room with the mutters left, and ends on every whole pin.
  claim if succeeds and result is :go_on(plan) {
    plan.size <= game.mutters_left() and is_clear(replayed(game.line, plan))
  }

  claim if succeeds and result is :go_on(plan) {
    every place, word in game.line {
      if pins.at(place) is some(pin) and not is_broken(pin, word) {
        replayed(game.line, plan)[place] == pin
      }
    }
  }

  claim if succeeds and result is :go_on(plan) and not all.is_empty() {
    not has_way(game.line, all, plan.size - 1)
  }

  // It names the pins from the left. There's no way to those, but there is without the last.
  claim if succeeds and result is :no_way_to(named) {
    1 <= named.size <= all.size
      and named == all[..named.size].map(aim => aim.pin)
      and not has_way(game.line, all[..named.size], game.mutters_left())
      and has_way(game.line, all[..named.size - 1], game.mutters_left())
  }

  // Pins make no difference to whether it says to go back, or how far.
  claim if succeeds and result is :go_back(steps) { is_way_back(game, steps) }

  prove every plan: List<Mutter> { leads_to(game.line, plan, replayed(game.line, plan)) } by {
    each_word_meets_its_fate(game.line, plan)
  }

  aims = pins.aims(game.line)
  if aims.is_empty() { return advise_without_pins(game, effort: effort) }
  if way_to(aims, game, effort) is :found(plan) { return :go_on(plan) }
  if advise_without_pins(game, effort: effort) is :go_back(steps) { return :go_back(steps) }

  var named = 1
  while named < aims.size and way_to(aims[..named], game, effort) is :found(_) { named += 1 }

  :no_way_to(aims[..named].map(aim => aim.pin))
}

// The plan empties the room, and ends on all of these pins.
spec fn is_way(line: Line, aims: [Aim], plan: [Mutter]) -> Bool {
  is_clear(replayed(line, plan)) and reaches(plan, aims)
}

spec fn has_way(line: Line, aims: [Aim], limit: Int) -> Bool {
  any plan: List<Mutter> { plan.size <= limit and is_way(line, aims, plan) }
}

// Those mutters were said, and taking them back opens a way. Taking back fewer, or none, wouldn't
// do, so the cat never gives up a game that can be won.
spec fn is_way_back(game: Game, steps: Int) -> Bool {
  1 <= steps <= game.mutters.size
    and not needs_at_least(line_before(game, steps), game.mutters_left() + steps + 1)
    and every fewer in 0..steps {
      needs_at_least(line_before(game, fewer), game.mutters_left() + fewer + 1)
    }
}

spec fn line_before(game: Game, steps: Int) -> Line {
  replayed(
    game.night.worries,
    game.mutters[..(game.mutters.size - steps).clamp(0, game.mutters.size)],
  )
}

fn way_to(aims: [Aim], game: Game, effort: Effort) -> Answer {
  proved require every aim in aims { aim.is_of(game.line) }
  claim if effort is :until_it_knows { succeeds }
  claim if succeeds and result is :found(plan) {
    plan.size <= game.mutters_left()
      and is_way(game.line, aims, plan)
      and not has_way(game.line, aims, plan.size - 1)
  }

  claim if succeeds and result is :impossible { not has_way(game.line, aims, game.mutters_left()) }

  // The pinned words go first, since they rule out most goals for the others.
  pinned = aims.map(aim => aim.word)
  others = waiting(game.line).filter(word => not pinned.has(word))
  goals = aims.map(aim => aim.pin)
  prove every plan: List<Mutter> {
    is_way(game.line, aims, plan) == clears_to(pinned + others, plan, goals)
  } by {
    each_word_meets_its_fate(game.line, plan)
    prove is_clear(replayed(game.line, plan)) == clears(game.line, plan)
    prove clears(game.line, plan) == clears(pinned + others, plan)
    prove reaches(plan, aims) == leads_to((pinned + others)[..goals.size], plan, goals)
  }

  solve_for(pinned + others, goals, game.mutters_left(), effort: effort)
}

fn advise_without_pins(game: Game, effort: Effort = :until_it_knows) -> Advice {
  claim if effort is :until_it_knows { succeeds }
  claim if succeeds { result is not :no_way_to(_) }

  // The cat never leads the sleeper down a path that can't be finished.
  claim if succeeds and result is :go_on(plan) {
    plan.size <= game.mutters_left() and is_clear(replayed(game.line, plan))
  }

  claim if succeeds and result is :go_back(steps) { is_way_back(game, steps) }

  if way_on(game, effort) is :found(plan) { return :go_on(plan) }

  var earlier = copy game
  for steps in 1..game.mutters.size {
    invariant earlier.mutters == game.mutters[..game.mutters.size - steps + 1]

    earlier.take_back()
    if way_on(earlier, effort) is :found(_) { return :go_back(steps) }
  }

  :go_back(game.mutters.size)
}

fn way_on(game: Game, effort: Effort) -> Answer {
  claim if effort is :until_it_knows { succeeds }
  claim if succeeds and result is :found(plan) {
    plan.size <= game.mutters_left() and is_clear(replayed(game.line, plan))
  }

  claim if succeeds and result is :impossible { needs_at_least(game.line, game.mutters_left() + 1) }
  claim if game.mutters.is_empty() { succeeds and result is :found(_) }

  // While the rest of the night's own solution still works, there's no need to search.
  rest = game.night.solution[min(game.mutters.size, game.night.par())..]
  if is_clear(after_all(game.line, rest)) { return :found(rest) }
  solve(game.line, game.mutters_left(), effort: effort)
}
