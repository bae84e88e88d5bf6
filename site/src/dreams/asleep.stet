// The screen that takes the room's place once the sleeper has drifted off.
import ../drawers/menu
import ../play
import ../rules/dream { Dream }
import ./scene { Scene }
import ./verse { Verse }

pub view Asleep(dream: Dream) {
  <section class="asleep">
    <h2 tabindex="-1" autofocus>
      if dream.is_deep { "A deep sleep" } else { "A light sleep" }
    </h2>
    <div class="frame"><Scene dream={dream}/></div>
    <Verse figments={dream.figments}/>
    <p class="score">
      "You took {play.game.mutters.size.with_noun("mutter", "mutters")}. "
      if dream.is_deep {
        "It can't be done in fewer."
      } else {
        "Do it in {play.game.night.par()} for a deep sleep, under the northern lights."
      }
    </p>
    <div class="onward">
      <button class="quiet" on.click={play.start_over()}>"Dream it differently"</button>
      if play.evening.next is some(number) {
        <a class="glowing" href="?night={number}">"Next night"</a>
      } else {
        <button class="glowing" on.click={menu.open(:nights)}>"Choose a night"</button>
      }
    </div>
  </section>
}
