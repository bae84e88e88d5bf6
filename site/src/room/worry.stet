// One place in the line.
import ../rules/words { Word, show, show_letter }
import ./monster { Monster }

pub view Worry(place: Int, original: Word, word: Word) {
  <li class="worry" aria-label={show(word)}>
    <div class="figure"><Monster name={original} place={place} mood={:cross}/></div>
    <div class="word">
      for i, letter in word key i { <span class="tile">{show_letter(letter)}</span> }
    </div>
  </li>
}
