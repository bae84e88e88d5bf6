import ./helpers { shown }
import ./words { spell_all, spell_mutters }

fn played(pairs: Str) -> Game {
  night =
    Night.checked(spell_all("BILLS DEBT DRIP"), spell_mutters("IE DT PE BN")) else panic("refused")
  var game = Game(night)
  for mutter in spell_mutters(pairs) { _ = game.mutter(mutter) }
  game
}

test "the room can be emptied by the very last mutter" {
  game = played("BH DT HN IE PE")
  expect shown(game.line) == "HILLS TENT TREE"
  expect (game.stage(), game.mutters_left()) == (:cleared, 0)
}

test "nothing is heard once the mutters have run out" {
  game = played("TX XT IE DT PE BN")
  expect shown(game.line) == "BELLS TEBT TREE"
  expect game.stage() == :out_of_mutters
}

test "a mutter that would change nothing is free" {
  expect played("ZA BB").mutters_left() == 5
  expect played("BH LA").mutters_left() == 4
}

test "taking a mutter back separates letters that it had merged, and recalls who left" {
  var game = played("DT IE")
  game.take_back()
  expect game == played("DT")
  game.take_back()
  game.take_back()
  expect shown(game.line) == "BILLS DEBT DRIP" and game.mutters_left() == 5
}

test "the game goes on while there's a mutter left, even past its par" {
  expect played("").stage() == :muttering
  expect played("BH DT HN IE").stage() == :muttering
}
