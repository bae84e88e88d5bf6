// What the sleeper sees past the foot of the bed.
import ../play
import ./scenery { BedsideLamp, NightWindow }
import ./worry { Worry }

pub view Room() {
  // Each night has a different cast.
  live first_look = play.game.night.worries[0].sum(letter => Int(letter))

  <section class="room">
    <Furniture/>
    <hgroup>
      <p class="eyebrow">{play.evening.label}</p>
      <h2>{play.evening.title}</h2>
      <p class="caption">{play.evening.caption}</p>
    </hgroup>
    <ol class="line of-{play.game.line.size}" aria-label="Worries">
      for place, worry in play.game.night.worries key (place, worry) {
        <Worry
          place={place}
          look={@first_look + place}
          original={worry}
          word={play.game.line[place]}
          preview={play.preview[place]}
        />
      }
    </ol>
  </section>
}

// The room while a link's worries are being checked.
pub view EmptyRoom() {
  <section class="room">
    <Furniture/>
    <hgroup role="status">
      <h2>"Thinking…"</h2>
      <p class="caption">"Someone's at the door, and has to be checked before being let in."</p>
    </hgroup>
  </section>
}

view Furniture() {
  <div class="lamp"><BedsideLamp/></div>
  <div class="window"><NightWindow/></div>
}
