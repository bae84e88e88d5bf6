fn is_plural(noun: Str) -> Bool {
  Figment { worry: [], word: [], noun, motif: :grass }.is_plural()
}

expect is_plural("ferns")
expect not is_plural("a fern")
expect not is_plural("moss")
