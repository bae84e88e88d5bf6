// The screen that takes the room's place once the sleeper has drifted off.
import browser
import widgets/toasts
import ../drawers/menu
import ../play
import ../rules/dream { Dream }
import ./scene { Scene }
import ./verse { Verse }

action copy_link() {
  skip if running

  link = "{window.location.origin}{window.location.pathname}?night={play.evening.name}"
  if await Clipboard.write(link) {
    toasts.show("Copied. See what a friend makes of the same worries.")
  } else {
    toasts.show("This browser wouldn't copy it. The link is {link}", duration: 0s)
  }
}

pub view Asleep(dream: Dream) {
  <section class="asleep">
    <h2 tabindex="-1" autofocus>
      if dream.is_deep { "A deep sleep" } else { "A light sleep" }
    </h2>
    <div class="frame"><Scene dream={dream}/></div>
    <Verse figments={dream.figments}/>
    <p class="score">
      "You took {play.game.mutters.size.with_noun("mutter", "mutters")}. "
      if dream.is_deep {
        "It can't be done in fewer."
      } else {
        "Do it in {play.game.night.par()} for a deep sleep, under the northern lights."
      }
    </p>
    <div class="onward">
      <button class="quiet" on.click={play.start_over_without_pins()}>
        "Dream it differently"
      </button>
      <button class="quiet" on.click={copy_link()}>"Copy a link to this night"</button>
      if play.evening.next is some(number) {
        <a class="glowing" href="?night={number}">"Next night"</a>
      } else {
        <button class="glowing" on.click={menu.open(:nights)}>"Choose a night"</button>
      }
    </div>
  </section>
}
