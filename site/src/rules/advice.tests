import random
import ./fortnight { chapters }
import ./line { waiting }
import ./plain_search
import ./words { alphabet }

fn blundered(number: Int, blunders: Int) -> Game {
  var game = Game(chapters[number].night()), rng = random.stream(blunders, number)
  for _ in 0..blunders {
    from = rng.choice(waiting(game.line).flat_map(word => word)) else break
    _ = game.mutter(Mutter { from, to: alphabet[rng.below(26)] })
  }

  game
}

fn steps_advised(game: Game) -> Int {
  if advise(game) is :go_back(steps) { steps } else { 0 }
}

fn steps_needed(take game: Game) -> Int {
  var steps = 0
  while not plain_search.can_clear(game.line, game.mutters_left()) {
    game.take_back()
    steps += 1
  }

  steps
}

test "whoever follows the cat's advice gets to sleep, however they began" {
  set_time_limit(120s)
  var game = blundered(each(0..14), each(0..4))

  if advise(game) is :go_back(steps) {
    for _ in 0..steps { game.take_back() }
  }

  while game.stage() != :cleared {
    :go_on(plan) = advise(game) else panic("the cat lost its way")
    expect game.mutter(plan[0])
  }
}

test "the cat sees a way on that takes every mutter that's left" {
  var game = Game(chapters[0].night())
  expect game.mutter(Mutter { from: 'B', to: 'H' })
  expect advise(game) is :go_on([_, _, _, _])
}

test "after any first mutter of the first night, the cat goes on if there's a way" {
  set_time_limit(120s)
  var game = Game(chapters[0].night())
  _ = game.mutter(Mutter { from: alphabet[each(0..26)], to: alphabet[each(0..26)] })
  expect steps_advised(game) == steps_needed(game)
}

test "the cat sends a blunderer back just as far as they need to go" {
  set_time_limit(120s)
  game = blundered(each(0..14), each(1..6))
  expect steps_advised(game) == steps_needed(game)
}

test "a search that runs out of effort gives no advice" {
  var game = Game(chapters[0].night())
  expect game.mutter(Mutter { from: 'B', to: 'H' })
  expect advise(game, effort: :at_most(100)) fails solver.GaveUp {}
}
