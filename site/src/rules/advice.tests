import random
import ./fortnight { chapters }
import ./line { waiting }
import ./words { alphabet }

test "whoever follows the cat's advice gets to sleep, however they began" {
  set_time_limit(120s)
  number = each(0..14)
  blunders = each(0..4)
  var game = Game(chapters[number].night()), rng = random.stream(blunders, number)
  for _ in 0..blunders {
    from = rng.choice(waiting(game.line).flat_map(word => word)) else break
    _ = game.mutter(Mutter { from, to: alphabet[rng.below(26)] })
  }

  if advise(game) is :go_back(steps) {
    for _ in 0..steps { game.take_back() }
  }

  while game.stage() != :cleared {
    :go_on(plan) = advise(game) else panic("the cat lost its way")
    expect game.mutter(plan[0])
  }
}
