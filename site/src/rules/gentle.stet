// Looks words up in the list of gentle ones.
import ./motifs { Motif }
import ./words { Letter, Word, spell }

// `noun` is the word as a sentence has it, such as "a tent" for TENT.
pub data Gentle { word: Word, noun: Text, motif: Motif }

pub const all: List<Gentle> = Motif.all.flat_map(motif => words_of(motif))

const by_word: Map<Word, Gentle> = Map.of(all, entry => (entry.word, entry))

pub fn words_of(motif: Motif) -> List<Gentle> {
  motif.nouns.split_text(", ").list().map(noun => {
    (first, rest) = noun.cut(' ')
    Gentle { word: spell(rest else first), noun, motif }
  })
}

pub fn is_gentle(word: Word) -> Bool { by_word.has(word) }

pub fn find(word: Word) -> Gentle? {
  claim (result is not none) == is_gentle(word)

  by_word.get(word)
}

pub fn words_where(is_wanted: fn(Word) -> Bool) -> List<Word> {
  claim every word: Word { result.has(word) == (is_gentle(word) and is_wanted(word)) }

  var found: List<Word> = []
  for word, _ in by_word {
    if is_wanted(word) { found.push(word) }
  }

  found
}
