import random
import ./fortnight { chapters }
import ./plain_search
import ./words { spell, spell_all, spell_mutters }

expect swaps(spell("DRIP"), spell("TREE")) == spell_mutters("DT IE PE")
expect swaps(spell("BILLS"), spell("BLOOM")) == spell_mutters("IL LO SM")
expect swaps(spell("TREE"), spell("TREE")).is_empty()

expect is_broken(spell("CAKE"), spell("LAKE"))
expect is_broken(spell("TENT"), spell("DEET"))
expect not is_broken(spell("LAKE"), spell("LAKE"))
expect not is_broken(spell("TREE"), spell("DRIP"))

test "with no pins, or only its own, a worry's wishes keep their order" (word: [Letter; 4]) {
  found = wishes.of(word)
  own = found.map(wish => Aim { place: 1, word, pin: wish.word })
  expect ranked(1, word, found, own[..min(each(0, 1), own.size)])
    == found.map(wish => Choice { word: wish.word, new_swaps: wish.changes })
}

test "the count is the plain search's, for pins all over the hand-picked nights" {
  set_time_limit(120s)
  var rng = random.new(each(0..140))
  var pins = Pins()
  var by_place = Map<Int, Word>()
  var pinned: List<Word> = []
  night = chapters[rng.below(chapters.size)].night()
  for place, worry in night.worries {
    if rng.below(2) == 0 { continue }
    nearest = wishes.of(worry)
    word = nearest[rng.below(min(12, nearest.size))].word
    pins.press(place, word)
    by_place[pinned.size] = word
    pinned.push(worry)
  }

  expect count(pins.aims(night.worries), night.allowed())
    == plain_search.fewest(pinned, night.allowed(), pins: by_place)
}

fn aims_of(worries: Str, goals: Str) -> List<Aim> {
  var pins = Pins()
  for place, goal in spell_all(goals) { pins.press(place, goal) }
  pins.aims(spell_all(worries))
}

// The page spends this much before it says "Counting…".
const at_once: Effort = :at_most(500_000)

test "two pins that clash are counted at once" {
  set_time_limit(120s)
  (worries, goals) = each(("WORLD WORRY", "POOLS POPPY"), ("SHAME CRASH", "APPLE GRASS"))
  expect count(aims_of(worries, goals), 10, effort: at_once) is none
}
