// Letters, words, and what one substitution does to a word.
import json { Json }

pub type Letter = u8 where 'A' <= it <= 'Z'
pub type Word = List<Letter>

// "Every `from` becomes a `to`."
pub data Mutter { from: Letter, to: Letter }
Mutter is Json

pub const alphabet: Word = spell("ABCDEFGHIJKLMNOPQRSTUVWXYZ")

// Reads letters of either case. Returns none if there's anything else in the text.
pub fn parse(text: Str) -> Word? {
  var word: Word = []
  for byte in text.upper_ascii().bytes { word.push(try Letter.of(byte)) }
  word
}

// For words that are written in the source.
pub fn spell(text: Str) -> Word { parse(text) else panic("a word has only the letters A to Z") }

pub fn spell_all(text: Str) -> List<Word> { text.words().list().map(word => spell(word)) }

// Reads "BH DT" as "every B becomes an H", and then "every D becomes a T".
pub fn spell_mutters(pairs: Str) -> List<Mutter> {
  spell_all(pairs).map(pair => Mutter { from: pair[0], to: pair[1] })
}

pub fn show_letter(letter: Letter) -> Text { "{Char(letter)}" }

pub fn show(word: [Letter]) -> Text { word.map(show_letter).join("") }

// The article goes by the sound of the letter's name, as in "an H" and "a U".
pub fn article(letter: Letter) -> Str {
  if "AEFHILMNORSX".bytes.has(letter) { "an" } else { "a" }
}

pub fn Mutter.sentence(self) -> Text {
  "Every {show_letter(@from)} becomes {article(@to)} {show_letter(@to)}"
}

pub fn Mutter.arrow(self) -> Text { "{show_letter(@from)}→{show_letter(@to)}" }

pub fn Mutter.change(self, word: [Letter]) -> Word {
  claim result.size == word.size
  claim every i in 0..word.size {
    if word[i] == @from { result[i] == @to }
  }

  claim every i in 0..word.size {
    if word[i] != @from { result[i] == word[i] }
  }

  word.map(letter => if letter == @from { @to } else { letter })
}
