// The bubble in which a worry thinks of what it would rather be.
import icons { Icon }
import ../drawers/drawer { Drawer }
import ../play
import ../rules/gentle { is_gentle }
import ../rules/pins { Choice, is_broken, ranked, swaps }
import ../rules/wishes { Wish }
import ../rules/words { Word, show, show_letter }

const wishes_in_a_bubble = 6

pub view Thoughts(place: Int, word: Word, wishes: [Wish]) {
  var is_open = false
  live pin = play.pins.at(place)
  live broken = if @pin is some(pin) and is_broken(pin, word) { some(pin) } else { none }
  live aims = play.pins.aims(play.preview)
  live choices = ranked(place, word, wishes, @aims)

  fn press(goal: Word) {
    play.toggle_pin(place, goal)
    @is_open = false
  }

  if is_gentle(word) {
    <p class="bubble granted"><CrossedOut pin={@broken}/><span>"{show(word)}!"</span></p>
  } else if wishes.is_empty() {
    <p class="bubble knotted">
      <CrossedOut pin={@broken}/><span>"Too tangled to turn gentle"</span>
    </p>
  } else {
    <button
      class="bubble"
      aria-label="What {show(word)} could become"
      aria-describedby={if @pin is not none { "pin-{place}" }}
      on.click={@is_open = true}
    >
      if @pin is some(pin) and @broken is none {
        <span class="pinned" id="pin-{place}">
          <span class="pin"><Icon name={icons.pin}/><Goal word={word} goal={pin}/></span>
          for swap in swaps(word, pin) key swap.from { " " <span>{swap.arrow()}</span> }
        </span>
      } else {
        <small id="pin-{place}"><CrossedOut pin={@broken}/><i>"I'd rather be…"</i></small>
        for rank, choice in @choices key rank {
          if rank < wishes_in_a_bubble { <Goal word={word} goal={choice.word}/> }
        }
      }
    </button>
  }

  if @is_open {
    <Drawer title="{show(word)} could become…" on.close={@is_open = false}>
      <p>
        "The letters that would have to change are lit. Matching letters always change together. "
        "Press a word to pin it, or the pinned word to unpin it."
      </p>
      if not @aims.is_empty() {
        <p>"A swap is new unless another worry's pin still needs it."</p>
      }
      // A broken pin is in no group, so this is the only way to unpin it.
      if @broken is some(pin) {
        <div class="goals">
          <button aria-pressed={true} on.click={press(pin)}><CrossedOut pin={pin}/></button>
        </div>
      }
      <AllWishes
        word={word}
        choices={@choices}
        pin={@pin}
        has_aims={not @aims.is_empty()}
        on.press={press(value)}
      />
    </Drawer>
  }
}

view AllWishes(word: Word, choices: [Choice], pin: Word?, has_aims: Bool, on.press: Word) {
  for new_swaps in 0..=word.size {
    group = choices.filter(choice => choice.new_swaps == new_swaps)
    if group.is_empty() { continue }
    <h3>{heading(new_swaps, has_aims)}</h3>
    <div class="goals">
      for choice in group key choice.word {
        <button aria-pressed={pin == choice.word} on.click={on.press(choice.word)}>
          <Goal word={word} goal={choice.word}/>
        </button>
      }
    </div>
  }
}

fn heading(new_swaps: Int, has_aims: Bool) -> Text {
  if not has_aims {
    return "By swapping {new_swaps.with_noun("letter", "letters")}"
  }

  if new_swaps == 0 { return "With no new swaps" }
  "With {new_swaps.with_noun("new swap", "new swaps")}"
}

view CrossedOut(pin: Word?) {
  if pin is some(broken) {
    <s role="img" aria-label="{show(broken)}, a broken pin">{show(broken)}</s> " "
  }
}

view Goal(word: Word, goal: Word) {
  <span class="goal">
    for i, letter in goal key i {
      if letter == word[i] { {show_letter(letter)} } else { <b>{show_letter(letter)}</b> }
    }
  </span>
}
