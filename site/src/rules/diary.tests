import ./words { spell, spell_all, spell_mutters }

fn entry(pairs: Str) -> Entry {
  Entry {
    worries: spell_all("BILLS"),
    solution: spell_mutters("BH"),
    mutters: spell_mutters(pairs),
  }
}

test "each different dream is kept once, at its best" {
  var diary = Diary {}
  for pairs in ["BX XH", "IE", "BH", "IX XE"] { diary.record(entry(pairs)) }
  expect diary.entries == [entry("BH"), entry("IE")]
}

test "an entry that doesn't clear its night in time has no dream" {
  diary = Diary { entries: [entry(""), entry("BX"), entry("BX XY YH"), entry("BX XH")] }
  expect diary.dreams().map(dream => dream.is_deep) == [false]
}

test "an entry that no game could have left has no dream" {
  damaged = each(
    Entry { ..entry(""), worries: [] },
    Entry { ..entry("BH"), worries: spell_all("BILLS MOON") },
    Entry { ..entry("BH"), solution: spell_mutters("BX") },
    entry("ZX BH"),
    entry("BH HM"),
  )

  expect damaged.dream() is none
}

// An entry has the par of the day that it was saved, and a change to the gentle list can alter
// that.
test "a deep dream isn't given up for a light one that had another par" {
  deep = Entry { ..entry("BX XY YH"), solution: spell_mutters("BX XY YH") }
  light = entry("BX XH")
  var diary = Diary {}
  for next in each([deep, light], [light, deep]) { diary.record(next) }
  expect diary.dreams().map(dream => dream.is_deep) == [true]
}

test "a long diary still has its first dreams" {
  // No two of these nights have the same worries.
  entries = List.filled_by(120, count => Entry {
    ..entry("BH"),
    worries: List.filled(count + 1, spell("BILLS")),
  })

  var diary = Diary {}
  for next in entries { diary.record(next) }
  expect diary.entries == entries
  expect diary.dreams().map(dream => dream.figments.size) == entries.map(kept => kept.worries.size)
}
