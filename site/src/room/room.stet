// What the sleeper sees past the foot of the bed.
import ../play
import ./scenery { BedsideLamp, NightWindow }
import ./worry { Worry }

pub view Room() {
  // Each night has a different cast.
  live first_look = play.game.night.worries[0].sum(letter => Int(letter))

  <section class="room">
    <div class="lamp"><BedsideLamp/></div>
    <div class="window"><NightWindow/></div>
    <hgroup>
      <p class="eyebrow">{play.evening.label}</p>
      <h2>{play.evening.title}</h2>
      <p class="caption">{play.evening.caption}</p>
    </hgroup>
    <ol class="line of-{play.game.line.size}" aria-label="Worries">
      for place, worry in play.game.night.worries key (place, worry) {
        <Worry
          look={@first_look + place}
          original={worry}
          word={play.game.line[place]}
          preview={play.preview[place]}
        />
      }
    </ol>
  </section>
}
