// The gentle words that the player is aiming for. A game knows nothing of them.
import ./gentle { is_gentle }
import ./proofs/plans { fate }
import ./solver { Effort, solve_for }
import ./wishes { Wish, can_become }
import ./words { Letter, Mutter, Word }

pub type Pins { by_place: Map<Int, Word> = Map() }
  claim every _, pin in @by_place { is_gentle(pin) }

pub fn Pins.new() -> Pins {
  claim every place: Int { result.at(place) is none }

  Pins {}
}

pub fn Pins.at(self, place: Int) -> Word? { @by_place.get(place) }

// Another word replaces a worry's pin, and the same word unpins it.
pub fn Pins.press(edit self, place: Int, word: Word) {
  require is_gentle(word)
  claim if old @at(place) == word { @at(place) is none } else { @at(place) == word }
  claim every other: Int { other == place or @at(other) == (old self).at(other) }

  if @at(place) == word { _ = @by_place.swap_remove(place) } else { @by_place[place] = word }
}

// A waiting worry, as it's spelled now, and its pin, which isn't broken.
pub data Aim { place: Int, word: Word, pin: Word } where is_gentle(pin)

// The pins that count and have yet to be reached, from the left.
pub fn Pins.aims(self, line: [Word]) -> List<Aim> {
  claim every aim in result {
    aim.is_of(line)
      and @at(aim.place) == aim.pin
      and not is_gentle(aim.word)
      and can_become(aim.word, aim.pin)
  }

  claim every place, word in line {
    if @at(place) is some(pin) and not is_gentle(word) and not is_broken(pin, word) {
      result.has(Aim { place, word, pin })
    }
  }

  claim every i in 1..result.size { result[i - 1].place < result[i].place }

  var aims: List<Aim> = []
  for place, word in line {
    pin = @at(place) else continue
    if not is_gentle(word) and not is_broken(pin, word) { aims.push(Aim { place, word, pin }) }
  }

  aims
}

pub spec fn Aim.is_of(self, line: [Word]) -> Bool {
  0 <= @place < line.size and line[@place] == @word
}

// Its worry has left as another word, or has matching letters that it would part.
pub fn is_broken(pin: Word, word: Word) -> Bool {
  if is_gentle(word) { word != pin } else { not can_become(word, pin) }
}

// No mutters at all can bring a worry to a pin that's crossed out.
pub proof fn a_broken_pin_is_out_of_reach(pin: Word, word: Word, plan: [Mutter]) {
  require is_broken(pin, word)
  claim fate(word, plan) != pin
}

// The swaps that turn a word into its goal, each once, from the left.
pub fn swaps(word: [Letter], goal: [Letter]) -> List<Mutter> {
  require word.size == goal.size
  claim every swap: Mutter {
    result.has(swap)
      == (swap.from != swap.to
        and any i in 0..word.size { word[i] == swap.from and goal[i] == swap.to })
  }

  claim result.all_distinct(swap => swap)

  var found: List<Mutter> = []
  for i, from in word {
    swap = Mutter { from, to: goal[i] }
    if from != swap.to and not found.has(swap) { found.push(swap) }
  }

  found
}

pub data Choice { word: Word, new_swaps: Int }

// A worry's wishes, with the fewest new swaps first, and otherwise in their own order. A swap is
// new unless another worry's pin still needs it.
pub fn ranked(place: Int, word: Word, wishes: [Wish], aims: [Aim]) -> List<Choice> {
  claim is_permutation(result.map(choice => choice.word), wishes.map(wish => wish.word))
  claim every i in 1..result.size { result[i - 1].new_swaps <= result[i].new_swaps }

  shared = aims.filter(aim => aim.place != place).flat_map(aim => swaps(aim.word, aim.pin))
  wishes
    .map(wish => Choice {
      word: wish.word,
      new_swaps: swaps(word, wish.word).count(swap => not shared.has(swap)),
    })
    .sorted_by(choice => choice.new_swaps)
}

// The fewest mutters that turn every pinned worry into its pin, whatever happens to the others, or
// none if that's more than are left.
pub fn count(aims: [Aim], left: Int, effort: Effort = :until_it_knows) -> Int? {
  claim if effort is :until_it_knows { succeeds }
  claim if succeeds and result is some(fewest) {
    fewest <= left and any plan: List<Mutter> { plan.size == fewest and reaches(plan, aims) }
  }

  claim if succeeds {
    every plan: List<Mutter> {
      if reaches(plan, aims) { plan.size >= (result else (left + 1)) }
    }
  }

  answer = solve_for(aims.map(aim => aim.word), aims.map(aim => aim.pin), left, effort: effort)
  if answer is :found(plan) { plan.size } else { none }
}

pub spec fn reaches(plan: [Mutter], aims: [Aim]) -> Bool {
  every aim in aims { fate(aim.word, plan) == aim.pin }
}
