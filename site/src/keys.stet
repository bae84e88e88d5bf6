// Playing from the keyboard.
import widgets/shortcuts { Command }
import ./address
import ./play
import ./rules/words

pub type Shortcut = erase | take_back | ask_the_cat

pub const commands: List<Command<Shortcut>> = [
  Command { id: :erase, label: "Erase a letter", keys: "backspace" },
  Command { id: :take_back, label: "Take a mutter back", keys: "mod+z" },
  Command { id: :ask_the_cat, label: "Ask the cat for a hint", keys: "?" },
]

var listener = shortcuts.Listener()

pub fn press(event: KeyEvent) {
  if address.is_checking_link { return }
  match @listener.press(event, commands) {
    some(:erase) => play.erase()
    some(:take_back) => play.take_back()
    some(:ask_the_cat) => play.ask_the_cat()
    none => spell_out(event)
  }
}

fn spell_out(event: KeyEvent) {
  if event.ctrl or event.meta or event.alt or event.repeat { return }
  if words.parse(event.key) is some([letter]) { play.choose(letter) }

  // A button that has the focus keeps Enter for itself.
  if event.key == "Enter" and event.target_is_self { play.mutter() }
}
