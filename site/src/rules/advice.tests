import random
import ./fortnight { chapters }
import ./gentle { is_gentle }
import ./helpers { seconds }
import ./line { waiting }
import ./night { Night }
import ./own
import ./plain_search
import ./wishes
import ./words { alphabet, spell, spell_all }

fn blundered(number: Int, blunders: Int) -> Game {
  var game = Game(chapters[number].night()), rng = random.stream(blunders, number)
  for _ in 0..blunders {
    from = rng.choice(waiting(game.line).flat_map(word => word)) else break
    _ = game.mutter(Mutter { from, to: alphabet[rng.below(26)] })
  }

  game
}

fn steps_advised(game: Game) -> Int {
  if advise_without_pins(game) is :go_back(steps) { steps } else { 0 }
}

fn steps_needed(take game: Game) -> Int {
  var steps = 0
  while not plain_search.can_clear(game.line, game.mutters_left()) {
    game.take_back()
    steps += 1
  }

  steps
}

test "whoever follows the cat's advice gets to sleep, however they began" {
  set_time_limit(120s)
  var game = blundered(each(0..14), each(0..4))

  if advise_without_pins(game) is :go_back(steps) {
    for _ in 0..steps { game.take_back() }
  }

  while game.stage() != :cleared {
    :go_on(plan) = advise_without_pins(game) else panic("the cat lost its way")
    expect game.mutter(plan[0])
  }
}

test "the cat sees a way on that takes every mutter that's left" {
  var game = Game(chapters[0].night())
  expect game.mutter(Mutter { from: 'B', to: 'H' })
  expect advise_without_pins(game) is :go_on([_, _, _, _])
}

test "after any first mutter of the first night, the cat goes on if there's a way" {
  set_time_limit(120s)
  var game = Game(chapters[0].night())
  _ = game.mutter(Mutter { from: alphabet[each(0..26)], to: alphabet[each(0..26)] })
  expect steps_advised(game) == steps_needed(game)
}

test "the cat sends a blunderer back just as far as they need to go" {
  set_time_limit(120s)
  game = blundered(each(0..14), each(1..6))
  expect steps_advised(game) == steps_needed(game)
}

test "a search that runs out of effort gives no advice" {
  var game = Game(chapters[0].night())
  expect game.mutter(Mutter { from: 'B', to: 'H' })
  expect advise_without_pins(game, effort: :at_most(100)) fails solver.GaveUp {}
}

// Pins that were chosen before the blunders, so that some are broken or reached. About half are
// where the night's own solution ends, or else there would seldom be a way.
fn pins_for(night: Night, seed: Int) -> Map<Int, Word> {
  var pinned = Map<Int, Word>(), rng = random.new(seed)
  for place, end in after_all(night.worries, night.solution) {
    nearest = wishes.of(night.worries[place])
    match rng.below(4) {
      0 => pinned[place] = end
      1 => pinned[place] = nearest[rng.below(min(6, nearest.size))].word
      else => continue
    }
  }

  pinned
}

fn would_part(word: Word, pin: Word) -> Bool {
  for i, letter in word {
    if word.find(letter) is some(first) and pin[first] != pin[i] { return true }
  }

  false
}

test "with pins, the cat says what the plain search would, and following it ends on them" {
  set_time_limit(5m)
  var game = blundered(each(0..14), each(0..2)), pressed = Pins(), whole = Map<Int, Word>()
  var named: List<Word> = [], is_blocked = false
  for place, pin in pins_for(game.night, each(0..5) + game.night.worries[0][0]) {
    pressed.press(place, pin)
    if is_gentle(game.line[place]) or would_part(game.line[place], pin) { continue }
    whole[place] = pin
    if is_blocked { continue }
    named.push(pin)
    is_blocked = not plain_search.can_clear(game.line, game.mutters_left(), pins: whole)
  }

  steps = steps_needed(game)
  if steps > 0 {
    expect advise(pressed, game) == :go_back(steps)
  } else if is_blocked {
    expect advise(pressed, game) == :no_way_to(named)
  } else {
    fewest = plain_search.fewest(game.line, game.mutters_left(), pins: whole) else panic("no way")
    for _ in 0..fewest {
      :go_on(plan) = advise(pressed, game) else panic("the cat lost its way")
      expect game.mutter(plan[0])
    }

    expect game.stage() == :cleared and whole.all((place, pin) => game.line[place] == pin)
  }
}

test "the cat sees in seconds that there's no way to POOLS" {
  set_time_limit(120s)
  night = own.night_of(spell_all("WORLD COUGH WORRY COVID")) else panic("it's a night")
  var pins = Pins()
  pins.press(0, spell("POOLS"))
  expect advise(pins, Game(night), effort: seconds) == :no_way_to([spell("POOLS")])
}
