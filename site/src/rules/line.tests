import ./helpers { shown }
import ./words { spell_all, spell_mutters }

fn played(line: Str, pairs: Str) -> Text { shown(after_all(spell_all(line), spell_mutters(pairs))) }

test "a mutter reaches every matching letter of every waiting word" {
  expect played("BILLS DEBT DRIP", "DT") == "BILLS TEBT TRIP"
  expect played("BILLS LATE", "LX") == "BIXXS XATE"
}

test "a gentle word hears no more, while nonsense can be changed again" {
  expect played("BILLS DEBT DRIP", "BH") == "HILLS DEHT DRIP"
  expect played("BILLS DEBT DRIP", "BH HN IE") == "HILLS DENT DREP"
}

test "letters that have been made the same change together" {
  expect played("DEBT", "DT TD") == "DEBD"
}

expect shown(waiting(spell_all("HILLS DEHT TREE DRIP"))) == "DEHT DRIP"
expect is_clear(spell_all("HILLS TENT"))
expect not is_clear(spell_all("HILLS DENT"))
expect not has_letter(spell_all("HILLS DENT"), 'H')

expect shown(waiting(spell_all("TAX HILLS BOSS TAX"))) == "TAX BOSS TAX"

expect shown(leavers(spell_all("TREP HILLS TAX PEP"), spell_all("TREE HILLS TAX PET")))
  == "TREE PET"
