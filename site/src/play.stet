// The game in hand, with its pins and the cat's advice. address.stet chooses its night.
import widgets/toasts
import ./evening { Evening }
import ./journal
import ./music_box
import ./rules/advice { Advice, advise }
import ./rules/draft { Draft }
import ./rules/dream { Dream }
import ./rules/fortnight
import ./rules/game { Game }
import ./rules/line { waiting }
import ./rules/pins { Pins }
import ./rules/words { Letter, Word }
import ./thinking { think }

pub var evening = Evening.of_chapter(fortnight.chapters[0])
pub var game = Game(@evening.night)
pub var draft = Draft.blank
pub var pins = Pins()
pub var hint: Advice? = none
var is_asleep = false

pub live stage = @game.stage()
pub live preview = @draft.preview(@game.line)
pub live dream = if @is_asleep { Dream.earned_by(@game) } else { none }

// A night can have several addresses, and its game goes on under any of them.
pub fn turn_to(take next: Evening) {
  if next.name == @evening.name { return }
  @evening = next
  start_over_without_pins()
}

// Everything that the player does comes through here, so neither a hint nor the search for one
// outlives its moment.
fn drop_hint() {
  ask_the_cat.stop()
  @hint = none
}

pub fn toggle_pin(place: Int, word: Word) {
  drop_hint()
  @pins.press(place, word)
}

fn set_draft(take next: Draft) {
  drop_hint()
  @draft = next

  // With the focus there, Enter says the mutter, however its letters were chosen.
  if @draft is :ready(_) { Window.focus("mutter") }
}

pub fn choose(letter: Letter) {
  if @stage != :muttering { return }
  set_draft(@draft.choosing(letter, @game.line))
}

// A worry's own letter always begins a new mutter.
pub fn choose_from_worry(letter: Letter) {
  if @draft.from() != letter { set_draft(:blank) }
  choose(letter)
}

pub fn erase() { set_draft(@draft.without_last()) }

pub fn mutter() {
  :ready(said) = @draft else return
  set_draft(:blank)
  were_waiting = waiting(@game.line).size
  if not @game.mutter(said) { return }
  if @stage == :cleared { journal.record(@game) }
  if waiting(@game.line).size < were_waiting { music_box.farewell() } else { music_box.murmur() }
}

pub action ask_the_cat() {
  skip if running

  if @stage == :cleared { return }
  (asked_about, aiming_for) = (@game, @pins)
  answer = await think(effort => advise(aiming_for, asked_about, effort: effort)) catch _ {
    toasts.show("The cat couldn't think that through. Check your connection, and ask again.")
    return
  }

  set_draft(if answer is :go_on([first, ..]) { :ready(first) } else { :blank })
  @hint = answer
}

pub fn take_back() {
  set_draft(:blank)
  @is_asleep = false
  @game.take_back()
}

pub fn start_over_keeping_pins() {
  set_draft(:blank)
  @is_asleep = false
  @game = Game(@evening.night)
}

pub fn start_over_without_pins() {
  @pins = Pins()
  start_over_keeping_pins()
}

pub fn fall_asleep() {
  @is_asleep = true
  music_box.lullaby()
}
