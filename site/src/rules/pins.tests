import random
import ../thinking { moment }
import ./fortnight { chapters }
import ./plain_search
import ./words { alphabet, spell, spell_all, spell_mutters }

expect swaps(spell("DRIP"), spell("TREE")) == spell_mutters("DT IE PE")
expect swaps(spell("BILLS"), spell("BLOOM")) == spell_mutters("IL LO SM")
expect swaps(spell("TREE"), spell("TREE")).is_empty()

expect is_broken(spell("CAKE"), spell("LAKE"))
expect is_broken(spell("TENT"), spell("DEET"))
expect not is_broken(spell("LAKE"), spell("LAKE"))
expect not is_broken(spell("TREE"), spell("DRIP"))

test "with no pins, or only its own, a worry's wishes keep their order" (word: [Letter; 4]) {
  found = wishes.of(word)
  own = found.map(wish => Aim { place: 1, word, pin: wish.word })
  expect ranked(1, word, found, own[..min(each(0, 1), own.size)])
    == found.map(wish => Choice { word: wish.word, new_swaps: wish.changes })
}

test "the count is the plain search's, for pins all over the hand-picked nights" {
  set_time_limit(120s)
  var rng = random.new(each(0..140))
  var pins = Pins()
  var by_place = Map<Int, Word>()
  var pinned: List<Word> = []
  night = chapters[rng.below(chapters.size)].night()
  for place, worry in night.worries {
    if rng.below(2) == 0 { continue }
    nearest = wishes.of(worry)
    word = nearest[rng.below(min(12, nearest.size))].word
    pins.press(place, word)
    by_place[pinned.size] = word
    pinned.push(worry)
  }

  expect count(pins.aims(night.worries), night.allowed())
    == plain_search.fewest(pinned, night.allowed(), pins: by_place)
}

fn aims_of(worries: Str, goals: Str) -> List<Aim> {
  var pins = Pins()
  for place, goal in spell_all(goals) { pins.press(place, goal) }
  pins.aims(spell_all(worries))
}

test "two pins that clash are counted at once" {
  set_time_limit(120s)
  (worries, goals) = each(("WORLD WORRY", "POOLS POPPY"), ("SHAME CRASH", "APPLE GRASS"))
  expect count(aims_of(worries, goals), 10, effort: moment) is none
}

// `joined` has, for each letter, those that it has become one with.
fn can_leave_in_some_order(aims: [Aim], joined: List<Set<Letter>>) -> Bool {
  aims.is_empty() or aims.any(aim => {
    var later = joined
    for i, a in aim.word {
      for j, b in aim.word {
        if aim.pin[i] != aim.pin[j] and joined[a - 'A'].has(b) { return false }
        if aim.pin[i] != aim.pin[j] { continue }
        both = Set.of(alphabet.filter(it => later[a - 'A'].has(it) or later[b - 'A'].has(it)))
        for letter in both { later[letter - 'A'] = both }
      }
    }

    can_leave_in_some_order(aims.filter(other => other.place != aim.place), later)
  })
}

// In every order of leaving, one joins letters that a later one needs apart.
fn clash(aims: [Aim]) -> Bool {
  not can_leave_in_some_order(aims, alphabet.map(letter => Set.of([letter])))
}

// These share enough letters that their pins often clash.
const prone_to_clash =
  spell_all("WORLD WORRY LEAKS SHAME CRASH LIARS ALERT WASTE ALARM FEAR LATE RATS LIE")

test "any two, three or four pins that clash are counted at once, however many mutters are left" {
  set_time_limit(120s)
  var rng = random.new(each(0..40))
  size = Size(each(2..5))
  var aims: List<Aim> = []
  while not clash(aims) {
    aims = []
    for place, word in rng.sample(prone_to_clash, size) {
      joining = wishes.of(word).filter(wish => Set.of(wish.word).size < word.size)
      aims.push(Aim { place, word, pin: joining[rng.below(joining.size)].word })
    }
  }

  expect count(aims, 20, effort: moment) is none
}

test "pins that only clash all together are counted at once" {
  set_time_limit(120s)
  (worries, goals) = each(
    // Each has to leave before the next, in a ring.
    ("SHAME ALARM FEAR", "BROOK PUPPY WOOD"),
    ("WASTE ALERT ALARM SHAME", "REEDS RIVER POPPY TREES"),
    // It takes more than one of the others to join the letters that a worry needs apart.
    ("RACES STEAL ALARM", "SONGS SWANS PUPPY"),
    ("WORLD ALERT WASTE DATES", "STARS JELLY SWANS MILLS"),
  )

  aims = aims_of(worries, goals)
  expect clash(aims) and aims.all(aim => not clash(aims.filter(other => other != aim)))
  expect count(aims, 20, effort: moment) is none
}

test "the same worry with two different pins is counted at once" {
  set_time_limit(120s)
  expect count(aims_of("ALERT ALERT", "OWLET PEARL"), 10, effort: moment) is none
}
