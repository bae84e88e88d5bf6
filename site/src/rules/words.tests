expect parse("Debt") == some(spell("DEBT"))
expect parse("two words") is none
expect parse("café") is none
expect parse("A1") is none

expect show(Mutter { from: 'L', to: 'T' }.change(spell("BILLS"))) == "BITTS"
expect show(Mutter { from: 'Z', to: 'T' }.change(spell("BILLS"))) == "BILLS"

expect Mutter { from: 'B', to: 'H' }.sentence() == "Every B becomes an H"
expect Mutter { from: 'A', to: 'U' }.sentence() == "Every A becomes a U"
