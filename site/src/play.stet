// The night that's being played.
import ./rules/draft { Draft }
import ./rules/dream { Dream }
import ./rules/fortnight
import ./rules/game { Game }
import ./rules/words { Letter }

pub var chapter = fortnight.chapters[0]
pub var game = Game(fortnight.chapters[0].night)
pub var draft = Draft.blank
var is_asleep = false

pub live stage = @game.stage()
pub live preview = @draft.preview(@game.line)
pub live dream = if @is_asleep { Dream.earned_by(@game) } else { none }

pub fn choose(letter: Letter) {
  if @stage != :muttering { return }
  @draft = @draft.choosing(letter, @game.line)

  // With the focus there, Enter says the mutter, however its letters were chosen.
  if @draft is :ready(_) { Window.focus("mutter") }
}

// A worry's own letter always begins a new mutter.
pub fn choose_from_worry(letter: Letter) {
  if @draft.from() != letter { @draft = :blank }
  choose(letter)
}

pub fn erase() { @draft = @draft.without_last() }

pub fn mutter() {
  :ready(said) = @draft else return
  @draft = :blank
  _ = @game.mutter(said)
}

pub fn take_back() {
  @draft = :blank
  @is_asleep = false
  @game.take_back()
}

pub fn start_over() {
  @draft = :blank
  @is_asleep = false
  @game = Game(@game.night)
}

pub fn fall_asleep() { @is_asleep = true }
