import ./words { spell_all, spell_mutters }

fn checked(worries: Str, solution: Str) -> Night? {
  Night.checked(spell_all(worries), spell_mutters(solution))
}

test "a night allows one more mutter than its solution takes" {
  night = checked("BILLS DEBT DRIP", "IE DT PE BN") else panic("refused")
  expect (night.par(), night.allowed()) == (4, 5)
}

test "a solution that leaves a worry behind is refused" {
  expect checked("BILLS DEBT DRIP", "IE DT PE") is none
  expect checked("BILLS DEBT DRIP", "BN IE DT PE") is none
}

test "a night needs a worry, and none that's gentle already" {
  expect checked("", "") is none
  expect checked("BILLS TENT", "BH") is none
}
