import ./words { spell, spell_mutters }

expect swaps(spell("DRIP"), spell("TREE")) == spell_mutters("DT IE PE")
expect swaps(spell("BILLS"), spell("BLOOM")) == spell_mutters("IL LO SM")
expect swaps(spell("TREE"), spell("TREE")).is_empty()

expect is_broken(spell("CAKE"), spell("LAKE"))
expect is_broken(spell("TENT"), spell("DEET"))
expect not is_broken(spell("LAKE"), spell("LAKE"))
expect not is_broken(spell("TREE"), spell("DRIP"))

test "with no pins, or only its own, a worry's wishes keep their order" (word: [Letter; 4]) {
  found = wishes.of(word)
  own = found.map(wish => Aim { place: 1, word, pin: wish.word })
  expect ranked(1, word, found, own[..min(each(0, 1), own.size)])
    == found.map(wish => Choice { word: wish.word, new_swaps: wish.changes })
}
