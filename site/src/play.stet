// The night that's being played.
import ./rules/fortnight
import ./rules/game { Game }

pub var chapter = fortnight.chapters[0]
pub var game = Game(fortnight.chapters[0].night)
