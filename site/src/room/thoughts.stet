// The bubble in which a worry thinks of what it would rather be.
import ../drawers/drawer { Drawer }
import ../rules/gentle { is_gentle }
import ../rules/wishes { Wish }
import ../rules/words { Word, show, show_letter }

const wishes_in_a_bubble = 6

pub view Thoughts(word: Word, wishes: [Wish]) {
  var is_open = false

  if is_gentle(word) {
    <p class="bubble granted">"{show(word)}!"</p>
  } else if wishes.is_empty() {
    <p class="bubble knotted">"Too tangled to turn gentle"</p>
  } else {
    <button class="bubble" aria-label="What {show(word)} could become" on.click={@is_open = true}>
      <small>"I'd rather be…"</small>
      for rank, wish in wishes key rank {
        if rank < wishes_in_a_bubble { <Goal word={word} goal={wish.word}/> }
      }
    </button>
  }

  if @is_open {
    <AllWishes word={word} wishes={wishes} on.close={@is_open = false}/>
  }
}

view AllWishes(word: Word, wishes: [Wish], on.close) {
  <Drawer title="{show(word)} could become…" on.close={on.close()}>
    <p>"The letters that would have to change are lit. Matching letters always change together."</p>
    for changes in 1..=word.size {
      group = wishes.filter(wish => wish.changes == changes)
      if group.is_empty() { continue }
      <h3>"By swapping {changes.with_noun("letter", "letters")}"</h3>
      <div class="goals">
        for wish in group key wish.word { <Goal word={word} goal={wish.word}/> }
      </div>
    }
  </Drawer>
}

view Goal(word: Word, goal: Word) {
  <span class="goal">
    for i, letter in goal key i {
      if letter == word[i] { {show_letter(letter)} } else { <b>{show_letter(letter)}</b> }
    }
  </span>
}
