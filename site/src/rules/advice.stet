// What the cat says when it's asked.
import ./game { Game }
import ./line { Line, after_all, is_clear, needs_at_least, replayed }
import ./solver { Effort, solve }
import ./words { Mutter }

pub type Advice = go_on(plan: List<Mutter>) | go_back(steps: Int)

pub fn advise(game: Game, effort: Effort = :until_it_knows) -> Advice {
  claim if effort is :until_it_knows { succeeds }

  // The cat never leads the sleeper down a path that can't be finished.
  claim if succeeds and result is :go_on(plan) {
    plan.size <= game.mutters_left() and is_clear(replayed(game.line, plan))
  }

  // It only asks for mutters that were said, and taking them back does open a way.
  claim if succeeds and result is :go_back(steps) {
    1 <= steps <= game.mutters.size
      and not needs_at_least(line_before(game, steps), game.mutters_left() + steps + 1)
  }

  // Taking back fewer, or none, wouldn't do. So it never gives up a game that can be won.
  claim if succeeds and result is :go_back(steps) {
    every fewer in 0..steps {
      needs_at_least(line_before(game, fewer), game.mutters_left() + fewer + 1)
    }
  }

  if way_on(game, effort) is some(plan) { return :go_on(plan) }

  var earlier = copy game
  for steps in 1..game.mutters.size {
    invariant earlier.mutters == game.mutters[..game.mutters.size - steps + 1]

    earlier.take_back()
    if way_on(earlier, effort) is not none { return :go_back(steps) }
  }

  :go_back(game.mutters.size)
}

spec fn line_before(game: Game, steps: Int) -> Line {
  replayed(
    game.night.worries,
    game.mutters[..(game.mutters.size - steps).clamp(0, game.mutters.size)],
  )
}

fn way_on(game: Game, effort: Effort) -> List<Mutter>? {
  claim if effort is :until_it_knows { succeeds }
  claim if succeeds and result is some(plan) {
    plan.size <= game.mutters_left() and is_clear(replayed(game.line, plan))
  }

  claim if succeeds and result is none { needs_at_least(game.line, game.mutters_left() + 1) }
  claim if game.mutters.is_empty() { succeeds and result is not none }

  // While the rest of the night's own solution still works, there's no need to search.
  rest = game.night.solution[min(game.mutters.size, game.night.par())..]
  if is_clear(after_all(game.line, rest)) { return rest }
  if solve(game.line, game.mutters_left(), effort: effort) is :found(plan) { plan } else { none }
}
