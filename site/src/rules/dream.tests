import ./night { Night }
import ./words { show, spell_all, spell_mutters }

test "each figment names its own worry, even if two of them become the same word" {
  night =
    Night.checked(spell_all("DENT BOSS RENT"), spell_mutters("RT BM DT")) else panic("refused")
  var game = Game(night)
  for mutter in night.solution {
    expect Dream.earned_by(game) is none
    expect game.mutter(mutter)
  }

  dream = Dream.earned_by(game) else panic("no dream")
  expect dream.figments.map(
    figment => "{show(figment.worry)}: {figment.noun}, {figment.motif.name}"
  ) == ["DENT: a tent, tent", "BOSS: moss, grass", "RENT: a tent, tent"]
}

fn is_plural(noun: Str) -> Bool {
  Figment { worry: [], word: [], noun, motif: :grass }.is_plural()
}

expect is_plural("ferns")
expect not is_plural("a fern")
expect not is_plural("moss")
