// The controls, which lie on the quilt.
import icons { Icon }
import ../art/picture { Picture }
import ../play
import ./composer { Alphabet, Sentence }
import ./narration
import ./pin_count { PinCount }
import ./tally { Tally }

pub view Controls() {
  <Tally/>
  <PinCount/>
  <div class="middle">
    match play.stage {
      :muttering => <Sentence/>
      :cleared => <h3>"The room is empty."</h3>
      :out_of_mutters => <h3>"Still wide awake."</h3>
    }
    <p class="narration" role="status">{narration.text}</p>
    if play.stage == :muttering { <Alphabet/> }
    if play.stage == :cleared {
      <button class="glowing" autofocus on.click={play.fall_asleep()}>"Fall asleep"</button>
    }
  </div>
  <div class="actions">
    is_unplayed = play.game.mutters.is_empty()
    <button class="quiet" aria-disabled={is_unplayed} on.click={play.take_back()}>
      <Icon name={icons.undo_2}/>"Take back"
    </button>
    <button class="quiet" aria-disabled={is_unplayed} on.click={play.start_over_keeping_pins()}>
      <Icon name={icons.rotate_ccw}/>"Start over"
    </button>
    <button class="quiet cat" aria-disabled={play.stage == :cleared} on.click={play.ask_the_cat()}>
      <Picture class="asleep" motif={:cat}/>"Ask the cat"
    </button>
  </div>
}
