import ./gentle
import ./wishes
import ./words { Word, spell, spell_all, spell_mutters }

fn entry(pairs: Str) -> Entry {
  Entry {
    worries: spell_all("BILLS"),
    solution: spell_mutters("BH"),
    mutters: spell_mutters(pairs),
  }
}

test "each different dream is kept once, at its best" {
  var diary = Diary {}
  for pairs in ["BX XH", "IE", "BH", "IX XE"] { diary.gather(entry(pairs)) }
  expect diary.entries == [entry("BH"), entry("IE")]
}

test "an entry that doesn't clear its night in time has no dream" {
  diary = Diary { entries: [entry(""), entry("BX"), entry("BX XY YH"), entry("BX XH")] }
  expect diary.dreams().map(dream => dream.is_deep) == [false]
}

test "an entry that no game could have left has no dream" {
  damaged = each(
    Entry { ..entry(""), worries: [] },
    Entry { ..entry("BH"), worries: spell_all("BILLS MOON") },
    Entry { ..entry("BH"), solution: spell_mutters("BX") },
    entry("ZX BH"),
    entry("BH HM"),
  )

  expect damaged.dream() is none
}

// An entry has the par of the day that it was saved, and a change to the gentle list can alter
// that.
test "a deep dream isn't given up for a light one that had another par" {
  deep = Entry { ..entry("BX XY YH"), solution: spell_mutters("BX XY YH") }
  light = entry("BX XH")
  var diary = Diary {}
  for next in each([deep, light], [light, deep]) { diary.gather(next) }
  expect diary.dreams().map(dream => dream.is_deep) == [true]
}

test "a long diary still has its first dreams" {
  // No two of these nights have the same worries.
  entries = List.filled_by(120, count => Entry {
    ..entry("BH"),
    worries: List.filled(count + 1, spell("BILLS")),
  })

  var diary = Diary {}
  for next in entries { diary.gather(next) }
  expect diary.entries == entries
  expect diary.dreams().map(dream => dream.figments.size) == entries.map(kept => kept.worries.size)
}

// The rules once more, for one worry and any list. Returns the word that leaves on the last mutter.
fn plain_fate(list: Set<Word>, worry: Word, mutters: [Mutter]) -> Word? {
  var word = worry
  for mutter in mutters {
    if list.has(word) or not word.has(mutter.from) { return none }
    word = word.map(letter => if letter == mutter.from { mutter.to } else { letter })
  }

  if list.has(word) and not mutters.is_empty() { word } else { none }
}

fn swaps_between(word: Word, goal: Word) -> List<Mutter> {
  var swaps = Set<Mutter>()
  for i, letter in word {
    if letter != goal[i] { swaps.add(Mutter { from: letter, to: goal[i] }) }
  }

  swaps.keys()
}

test "an entry that goes by way of a new word is read as its own edition would have played it" {
  added = spell_all("QUILT BEDS DREAM POEMS BEACH RIVER TOAST")
  (edition, left_out) = each((Edition.first, added), (Edition.second, spell_all("")))
  list = Set.of(gentle.all.map(found => found.word).filter(word => not left_out.has(word)))
  on_the_way = each(added)
  near = Mutter { from: on_the_way[1], to: 'X' }.change(on_the_way)

  var wins = 0
  for worry in [near, on_the_way] {
    for wish in wishes.of(on_the_way) {
      mutters = swaps_between(worry, on_the_way) + swaps_between(on_the_way, wish.word)
      dream = Entry { worries: [worry], solution: mutters, mutters, edition }.dream()
      expect dream.map(found => found.figments[0].word) == plain_fate(list, worry, mutters)
      if dream is not none { wins += 1 }
    }
  }

  expect wins > 0
}
