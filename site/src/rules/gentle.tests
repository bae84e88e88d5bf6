expect is_gentle(spell("HILLS"))
expect not is_gentle(spell("BILLS"))
expect not is_gentle(spell("HIL"))
expect not is_gentle(spell("THE"))
expect not is_gentle([])

expect find(spell("OWL")) == some(Gentle { word: spell("OWL"), noun: "an owl", motif: :owl })

test "each gentle word has three to five letters, and is listed once" {
  for entry in all {
    expect 3 <= entry.word.size <= 5
    expect find(entry.word) == some(entry)
  }

  expect by_word.size == all.size
}
