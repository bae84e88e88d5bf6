import ./words { spell_all, spell_mutters }

fn entry(pairs: Str) -> Entry {
  Entry {
    worries: spell_all("BILLS"),
    solution: spell_mutters("BH"),
    mutters: spell_mutters(pairs),
  }
}

test "each different dream is kept once, at its best" {
  var diary = Diary {}
  for pairs in ["BX XH", "IE", "BH", "IX XE"] { diary.record(entry(pairs)) }
  expect diary.entries == [entry("BH"), entry("IE")]
}

test "an entry that doesn't clear its night in time has no dream" {
  diary = Diary { entries: [entry(""), entry("BX"), entry("BX XY YH"), entry("BX XH")] }
  expect diary.dreams().map(dream => dream.is_deep) == [false]
}
