// The night that's being played.
import router
import widgets/toasts
import ./evening { Evening }
import ./journal
import ./rules/draft { Draft }
import ./rules/dream { Dream }
import ./rules/fortnight
import ./rules/game { Game }
import ./rules/words { Letter }

pub var evening = Evening.of_chapter(fortnight.chapters[0])
pub var game = Game(@evening.night)
pub var draft = Draft.blank
var is_asleep = false

pub live stage = @game.stage()
pub live preview = @draft.preview(@game.line)
pub live dream = if @is_asleep { Dream.earned_by(@game) } else { none }

live asked_for = router.query("night")

task follow_the_address {
  restart on @asked_for

  @evening = find_evening()
  start_over()
}

fn find_evening() -> Evening {
  if @asked_for is some(name) {
    if Evening.named(name) is some(found) { return found }
    toasts.show("That link doesn't lead to a night that can be cleared, so here's another.")
  }

  Evening.of_chapter(journal.first_sleepless() else fortnight.chapters[0])
}

pub fn choose(letter: Letter) {
  if @stage != :muttering { return }
  @draft = @draft.choosing(letter, @game.line)

  // With the focus there, Enter says the mutter, however its letters were chosen.
  if @draft is :ready(_) { Window.focus("mutter") }
}

// A worry's own letter always begins a new mutter.
pub fn choose_from_worry(letter: Letter) {
  if @draft.from() != letter { @draft = :blank }
  choose(letter)
}

pub fn erase() { @draft = @draft.without_last() }

pub fn mutter() {
  :ready(said) = @draft else return
  @draft = :blank
  if not @game.mutter(said) { return }
  if @stage == :cleared { journal.record(@game) }
}

pub fn take_back() {
  @draft = :blank
  @is_asleep = false
  @game.take_back()
}

pub fn start_over() {
  @draft = :blank
  @is_asleep = false
  @game = Game(@evening.night)
}

pub fn fall_asleep() { @is_asleep = true }
