// One place in the line.
import ../art/picture { Picture }
import ../play
import ../rules/gentle { is_gentle }
import ../rules/wishes
import ../rules/words { Letter, Word, show, show_letter }
import ./monster { Monster, Mood }
import ./thoughts { Thoughts }

pub view Worry(place: Int, look: Int, original: Word, word: Word, preview: Word) {
  live has_left = is_gentle(word)
  live could_become = wishes.of(preview)

  fn mood() -> Mood {
    if is_gentle(preview) { return :hopeful }
    if @could_become.is_empty() { return :knotted }
    if play.draft.from() is some(from) and word.has(from) { return :startled }
    if word == original { :cross } else { :muddled }
  }

  <li class="worry" class.gone={@has_left} class.gentle={is_gentle(preview)}>
    <div class="thoughts"><Thoughts place={place} word={preview} wishes={@could_become}/></div>
    <div class="figure">
      <div class="creature">
        <Monster look={look} mood={mood()}/>
      </div>
      if gentle.find(word) is some(found) { <Picture class="wanderer" motif={found.motif}/> }
    </div>
    if @has_left {
      <p class="farewell"><b>{show(word)}</b> " " <small>"was {show(original)}"</small></p>
    } else {
      <div class="word" role="group" aria-label={show(word)}>
        for i, letter in word key i {
          <Tile word={word} letter={letter} preview={preview[i]}/>
        }
      </div>
    }
  </li>
}

view Tile(word: Word, letter: Letter, preview: Letter) {
  // The alphabet on the quilt does the same job, so these stay out of the Tab key's way.
  <button
    class="tile"
    class.chosen={play.draft.from() == letter}
    class.changing={preview != letter}
    data-was={show_letter(letter)}
    tabindex="-1"
    aria-label="{show_letter(letter)} in {show(word)}"
    on.click={play.choose_from_worry(letter)}
  >
    {show_letter(preview)}
  </button>
}
