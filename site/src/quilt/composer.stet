// Where a mutter is put together.
import icons { Icon }
import ../play
import ../rules/line { has_letter }
import ../rules/words { Letter, alphabet, article, show_letter }

pub view Sentence() {
  <div class="composer">
    <p class="sentence">
      "Every " <Blank letter={play.draft.from()} is_next={play.draft is :blank}/>
      " becomes " <span class="article">{play.draft.to().map(article) else "a"}</span> " "
      <Blank letter={play.draft.to()} is_next={play.draft is :begun(_)}/>
    </p>
    // A button that was really disabled would lose the focus after each mutter.
    <button
      id="mutter"
      class="glowing"
      aria-disabled={play.draft is not :ready(_)}
      on.click={play.mutter()}
    >
      "Mutter"
    </button>
  </div>
}

view Blank(letter: Letter?, is_next: Bool) {
  <b class="blank" class.filled={letter is not none} class.next={is_next}>
    {letter.map(show_letter) else "?"}
  </b>
}

pub view Alphabet() {
  <div class="alphabet" role="group" aria-label="Letters">
    for letter in alphabet {
      <button
        class="patch"
        class.from={play.draft.from() == letter}
        aria-pressed={play.draft.from() == letter or play.draft.to() == letter}
        disabled={play.draft is :blank and not has_letter(play.game.line, letter)}
        on.click={play.choose(letter)}
      >
        {show_letter(letter)}
      </button>
    }
    <button
      class="patch"
      aria-label="Erase"
      aria-disabled={play.draft is :blank}
      on.click={play.erase()}
    >
      <Icon name={icons.delete}/>
    </button>
  </div>
}
