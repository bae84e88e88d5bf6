import widgets/shortcuts
import ../art/picture { Picture }
import ../keys
import ../rules/motifs { Motif }

pub view Help() {
  <Rule motif={:pillow} title="Mutter one swap">
    "Say “every B becomes an H”, and every B in the room changes at once. "
    "BILLS becomes HILLS, but DEBT becomes DEHT."
  </Rule>
  <Rule motif={:hill} title="Gentle words wander off">
    "HILLS is on the gentle list, so it leaves, and later mutters can't touch it. "
    "DEHT is nonsense, so it lingers and can be changed again."
  </Rule>
  <Rule motif={:cloud} title="Read their minds">
    "Each worry is thinking of the gentle words that it's nearest to. Press its bubble for the rest. "
    "Once two of its letters match, no mutter can part them."
  </Rule>
  <Rule motif={:star} title="Pin a plan">
    "Press a word in a worry's list to pin it, and again to unpin it. Its bubble shows the swaps that "
    "it needs, and words that share them come first for the others. The quilt counts the mutters "
    "that your pins take, and the cat aims for them. Pins are free, and forbid nothing. One that's "
    "crossed out can't be reached unless you take a mutter back."
  </Rule>
  <Rule motif={:moon} title="Empty the room, and dream">
    "Every night can be cleared with one mutter to spare. Leave that one unsaid for a deep sleep. "
    "Taking a mutter back is free, and so is asking the cat."
  </Rule>
  <h3>"With a keyboard"</h3>
  <p>"Type two letters, and press Enter."</p>
  <shortcuts.Sheet class="keys" commands={keys.commands}/>
}

view Rule(motif: Motif, title: Str, children: view()) {
  <div class="rule">
    <Picture motif={motif} width="56"/>
    <div><h3>{title}</h3><p>children()</p></div>
  </div>
}
