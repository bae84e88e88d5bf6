// The gentle words that the player is aiming for. A game knows nothing of them.
import ./gentle { is_gentle }
import ./plans
import ./wishes { can_become }
import ./words { Letter, Mutter, Word }

pub type Pins { by_place: Map<Int, Word> = Map() }
  claim every _, pin in @by_place { is_gentle(pin) }

pub fn Pins.new() -> Pins {
  claim every place: Int { result.at(place) is none }

  Pins {}
}

pub fn Pins.at(self, place: Int) -> Word? { @by_place.get(place) }

// Another word replaces a worry's pin, and the same word unpins it.
pub fn Pins.press(edit self, place: Int, word: Word) {
  require is_gentle(word)
  claim if old @at(place) == word { @at(place) is none } else { @at(place) == word }
  claim every other: Int { other == place or @at(other) == (old self).at(other) }

  if @at(place) == word { _ = @by_place.swap_remove(place) } else { @by_place[place] = word }
}

// Its worry has left as another word, or has matching letters that it would part.
pub fn is_broken(pin: Word, word: Word) -> Bool {
  if is_gentle(word) { word != pin } else { not can_become(word, pin) }
}

// No mutters at all can bring a worry to a pin that's crossed out.
pub proof fn a_broken_pin_is_out_of_reach(pin: Word, word: Word, plan: [Mutter]) {
  require is_broken(pin, word)
  claim plans.fate(word, plan) != pin

  plans.fate_is_never_ruled_out(word, plan)
}

// The swaps that turn a word into its goal, each once, from the left.
pub fn swaps(word: [Letter], goal: [Letter]) -> List<Mutter> {
  require word.size == goal.size
  claim every swap: Mutter {
    result.has(swap)
      == (swap.from != swap.to
        and any i in 0..word.size { word[i] == swap.from and goal[i] == swap.to })
  }

  claim result.all_distinct(swap => swap)

  var found: List<Mutter> = []
  for i, from in word {
    swap = Mutter { from, to: goal[i] }
    if from != swap.to and not found.has(swap) { found.push(swap) }
  }

  found
}
