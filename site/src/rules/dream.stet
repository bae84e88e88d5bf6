// What an empty room earns.
import ./game { Game }
import ./gentle { is_gentle }
import ./motifs { Motif }
import ./words { Word }

// A worry, and the gentle word that it became.
pub data Figment { worry: Word, word: Word, noun: Text, motif: Motif }

pub type Dream { pub readonly figments: List<Figment>, pub readonly is_deep: Bool }
  // No worry and no nonsense ever gets into a dream.
  claim every figment in @figments { is_gentle(figment.word) }

pub fn Dream.earned_by(game: Game) -> Dream? {
  claim (result is not none) == (game.stage() == :cleared)
  claim if result is some(dream) { dream.figments.map(figment => figment.word) == game.line }
  claim if result is some(dream) { dream.is_deep == (game.mutters.size <= game.night.par()) }

  // Each figment names the worry that it came from, and has its own word's noun and picture.
  claim if result is some(dream) {
    dream.figments.map(figment => figment.worry) == game.night.worries
  }

  claim if result is some(dream) {
    every figment in dream.figments {
      gentle.find(figment.word) is some(entry)
        and figment.noun == entry.noun
        and figment.motif == entry.motif
    }
  }

  Dream.of(game.night.worries, game.line, game.mutters.size, game.night.par())
}

// Returns none unless every worry became a gentle word.
pub fn Dream.of(worries: [Word], words: [Word], mutters_said: Int, par: Int) -> Dream? {
  require worries.size == words.size

  var figments: List<Figment> = []
  for place, word in words {
    entry = try gentle.find(word)
    figments.push(Figment { worry: worries[place], word, noun: entry.noun, motif: entry.motif })
  }

  Dream { figments, is_deep: mutters_said <= par }
}

// The latest deep dream of these worries, or else the latest light one.
pub fn Dream.best_of(dreams: [Dream], worries: [Word]) -> Dream? {
  claim if result is some(best) { dreams.has(best) and best.is_of(worries) }
  claim every dream in dreams {
    if dream.is_of(worries) { result is some(best) and (best.is_deep or not dream.is_deep) }
  }

  found = dreams.filter(dream => dream.is_of(worries))
  if found.last_where(dream => dream.is_deep) is some(deep) { return deep }
  found.last()
}

fn Dream.is_of(self, worries: [Word]) -> Bool {
  claim result
    == (@figments.size == worries.size
      and every place, worry in worries { @figments[place].worry == worry })

  @figments.map(figment => figment.worry) == worries
}

pub fn Figment.is_plural(self) -> Bool { @noun.ends_with("s") and not @noun.ends_with("ss") }
