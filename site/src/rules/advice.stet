// What the cat says when it's asked.
import ./game { Game }
import ./line { after_all, is_clear, replayed }
import ./solver { solve }
import ./words { Mutter }

pub type Advice = go_on(plan: List<Mutter>) | go_back(steps: Int)

pub fn advise(game: Game) -> Advice {
  // The cat never leads the sleeper down a path that can't be finished.
  claim if result is :go_on(plan) {
    plan.size <= game.mutters_left() and is_clear(replayed(game.line, plan))
  }

  if way_on(game) is some(plan) { return :go_on(plan) }

  var earlier = copy game
  for steps in 1..game.mutters.size {
    earlier.take_back()
    if way_on(earlier) is not none { return :go_back(steps) }
  }

  :go_back(game.mutters.size)
}

fn way_on(game: Game) -> List<Mutter>? {
  claim if game.mutters.is_empty() { result is not none }

  // While the rest of the night's own solution still works, there's no need to search.
  rest = game.night.solution[min(game.mutters.size, game.night.par())..]
  if is_clear(after_all(game.line, rest)) { return rest }
  if solve(game.line, game.mutters_left()) is :found(plan) { plan } else { none }
}
