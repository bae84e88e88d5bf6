import ./words { Mutter, Word, show, spell_all }

// Reads "BH DT" as "every B becomes an H", and then "every D becomes a T".
pub fn mutters(pairs: Str) -> List<Mutter> {
  spell_all(pairs).map(pair => Mutter { from: pair[0], to: pair[1] })
}

pub fn shown(line: [Word]) -> Text { line.map(word => show(word)).join(" ") }
