import ./words { alphabet, show, spell }

fn nearest(word: Str, count: Int) -> List<Text> {
  of(spell(word))[..count].map(wish => "{show(wish.word)} {wish.changes}")
}

expect can_become(spell("MESS"), spell("HILL"))
expect can_become(spell("NEST"), spell("HILL"))
expect not can_become(spell("MESS"), spell("NEST"))
expect not can_become(spell("TAX"), spell("TEAS"))

expect nearest("BILLS", 5) == ["BELLS 1", "HILLS 1", "MILLS 1", "ROLLS 2", "BLOOM 3"]

test "a word that has been merged too far has no wishes" { expect of(spell("EEEE")).is_empty() }

test "a word with no matching letters wishes for every gentle word of its size" {
  word = spell(each("TAX", "DEBT", "CRASH"))
  expect of(word).map(wish => wish.word).sorted()
    == gentle.all.map(entry => entry.word).filter(goal => goal.size == word.size).sorted()
}

test "wishes come nearest first, counting a repeated letter once" (word: [Letter; 4]) {
  found = of(word)
  for i, wish in found {
    expect wish.changes == alphabet.count(
      letter => [0, 1, 2, 3].any(at => word[at] == letter and wish.word[at] != letter)
    )
    if i > 0 {
      expect (found[i - 1].changes, found[i - 1].word[..]) < (wish.changes, wish.word[..])
    }
  }
}
